import ./letters { letters_in }
import ./marks { Marks }

fn add(edit tagging: Tagging, ids: [Text], tags: List<Tag>) {
  add_tags(edit tagging, Map.of(ids, id => (id, tags)))
}

// Every letter is taken. Tag t7, at h, is on two messages, and the others are on three.
fn full_folder() -> Tagging {
  var tagging = Tagging {}
  for letter in 0..26 { add(edit tagging, ["one", "two", "three"], ["t{letter}"]) }
  tagging.remove("three", "t7")
  tagging
}

test "a new tag takes the rarest tag's letter" {
  var tagging = full_folder()
  add(edit tagging, ["three"], ["fresh"])
  expect tagging.legend[7] == "fresh"
  expect tagging.messages["one"].side == ["t7"] and tagging.messages["three"].side.is_empty()
}

test "a blank letter goes before an unused one, and that before one in use" {
  var tagging = full_folder()
  for id in ["one", "two", "three"] {
    tagging.remove(id, "t9")
    tagging.remove(id, "t20")
  }

  tagging.reassign(20, none)
  add(edit tagging, ["one"], ["first", "second"])
  expect tagging.legend[20] == "first" and tagging.legend[9] == "second"
  expect tagging.legend[7] == "t7"
}

test "many rare tags at once evict only one common tag" {
  var tagging = full_folder()
  add(edit tagging, ["four"], ["x", "y", "z"])
  expect tagging.messages["one"].side == ["t7"]
  expect tagging.messages["four"] == Marks { letters: letters_in("h"), side: ["y", "z"] }
}

test "a tag that the side file repeats counts once" {
  tagging = Tagging { messages: Map.of_pairs([("one", Marks { side: ["twice", "twice"] })]) }
  expect letterless_counts(tagging)["twice"] == 1
}

test "tags are ranked by count, and then by name" {
  counts = Map<Tag, Int>.of_pairs([("c", 1), ("d", 3), ("a", 1), ("b", 2)])
  expect commonest_first(counts) == ["d", "b", "a", "c"]
}

test "of several new tags, the commonest get the letters" {
  var tagging = full_folder()
  arrivals = Map<Text, List<Tag>>.of_pairs([("four", ["a", "b", "c"]), ("five", ["c"])])
  add_tags(edit tagging, arrivals)
  expect tagging.legend[7] == "c" and tagging.messages["four"].side == ["a", "b"]
}

test "an evicted tag gets a letter again only when one is unused" {
  var tagging = full_folder()
  add(edit tagging, ["three"], ["fresh"])
  add(edit tagging, ["three"], ["t7"])
  expect tagging.legend[7] == "fresh"

  tagging.remove("three", "fresh")
  add(edit tagging, ["four"], ["t7"])
  expect tagging.legend[7] == "t7" and tagging.messages.all((_, marks) => marks.side.is_empty())
}

test "a letter that the legend doesn't explain is never given out" {
  var tagging = Tagging {}
  tagging.messages["odd"] = Marks { letters: letters_in("a") }
  add(edit tagging, ["one"], ["fresh"])
  expect tagging.messages["one"] == Marks { letters: letters_in("b") }

  tagging.reassign(1, none)
  tagging.messages["odd"] = Marks { letters: [true; 26] }
  add(edit tagging, ["two"], ["homeless"])
  expect tagging.messages["two"] == Marks { side: ["homeless"] }
}

test "tidy frees unused letters, and swaps a side tag only for a rarer one" {
  var tagging = full_folder()
  add(edit tagging, ["three"], ["fresh"])
  tidy(edit tagging)
  expect tagging.legend[7] == "t7" and tagging.messages["three"].side == ["fresh"]

  add(edit tagging, ["one"], ["fresh"])
  tidy(edit tagging)
  expect tagging.legend[7] == "t7"

  for id in ["one", "two", "three"] {
    tagging.remove(id, "t3")
    tagging.remove(id, "t4")
  }

  tidy(edit tagging)
  expect tagging.legend[3] == "fresh" and tagging.legend[4] is none
}

test "tidy promotes the commonest side tags, past one that's too rare" {
  var tagging = full_folder()
  for id in ["one", "two", "three", "four"] { tagging.add(id, ["common"]) }
  for id in ["one", "two", "three"] { tagging.add(id, ["average"]) }
  tagging.add("one", ["rare"])

  tidy(edit tagging)
  expect tagging.legend[7] == "common"
  expect tagging.messages["one"].side == ["average", "rare", "t7"]
}

test "tidy drops a side entry for a tag that has a letter" {
  var tagging = full_folder()
  tagging.messages["three"].side.push("t7")
  tidy(edit tagging)
  expect tagging.messages["three"] == Marks { letters: [true; 26] }
}
