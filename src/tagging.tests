import ./legend as legends
import ./letters { letters_in }

fn sample() -> Tagging {
  Tagging {
    legend: legends.parse("0 urgent\n1 lead\n2 urgent\n"),
    messages: Map.of_pairs([
      ("one", Marks { letters: letters_in("abc") }),
      ("two", Marks { side: ["quote"] }),
    ]),
  }
}

test "a tag is added by its letter, or else on the side" {
  var tagging = sample()
  tagging.add("two", ["lead", "won"])
  expect tagging.messages["two"] == Marks { letters: letters_in("b"), side: ["quote", "won"] }
}

test "a tag is removed from every place that records it" {
  var tagging = sample()
  tagging.messages["one"].side.push("urgent")
  tagging.remove("one", "urgent")
  expect tagging.messages["one"] == Marks { letters: letters_in("b") }
}

test "a reassigned letter swaps places with the side file" {
  var tagging = sample()
  tagging.reassign(1, "quote")
  expect tagging.messages["one"] == Marks { letters: letters_in("ac"), side: ["lead"] }
  expect tagging.messages["two"] == Marks { letters: letters_in("b") }
}
