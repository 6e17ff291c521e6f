// Decides which tags get the letters.
import ./legend { Tag, letter_of }
import ./letters { Letter, letter_count, no_letters }
import ./tagging { Tagging }

// Counts the messages that carry a letter, or have its tag in the side file.
pub fn use_count(tagging: Tagging, letter: Letter) -> Int {
  // That's its tag's count, unless another program's legend gives the tag a second letter.
  claim if tagging.legend[letter] is some(tag) {
    result <= tagging.count(tag) and (result == tagging.count(tag) or is_duplicate(tagging, letter))
  }

  claim if tagging.legend[letter] is none { (result > 0) == is_stray(tagging, letter) }

  tagging.messages.count((_, marks) => {
    marks.letters[letter] or (tagging.legend[letter] is some(tag) and marks.side.has(tag))
  })
}

// A letter that's in use but isn't in the legend means something that we don't know, so it stays.
spec fn is_stray(tagging: Tagging, letter: Letter) -> Bool {
  tagging.legend[letter] is none and any _, marks in tagging.messages { marks.letters[letter] }
}

spec fn is_duplicate(tagging: Tagging, letter: Letter) -> Bool {
  any other in 0..letter_count {
    other != letter and tagging.legend[other] == tagging.legend[letter]
  }
}

spec fn is_rarest(tagging: Tagging, letter: Letter) -> Bool {
  not is_stray(tagging, letter) and every other in 0..letter_count {
    is_stray(tagging, other) or use_count(tagging, letter) <= use_count(tagging, other)
  }
}

data Candidate { letter: Letter, use_count: Int }

// Returns the letter that's cheapest to give a new meaning.
fn rarest_letter(tagging: Tagging) -> Candidate? {
  claim (result is none) == every letter in 0..letter_count { is_stray(tagging, letter) }
  claim if result is some(rarest) {
    is_rarest(tagging, rarest.letter) and rarest.use_count == use_count(tagging, rarest.letter)
  }

  var rarest: Candidate? = none
  for letter in 0..letter_count {
    candidate = Candidate { letter, use_count: use_count(tagging, letter) }

    // Recycle a letter only when there's no blank one.
    if tagging.legend[letter] is none {
      if candidate.use_count == 0 { return candidate }
    } else if rarest is not some(best) or candidate.use_count < best.use_count {
      rarest = candidate
    }
  }

  rarest
}

// Counts the messages of each tag that has no letter.
pub fn letterless_counts(tagging: Tagging) -> Map<Tag, Int> {
  claim every tag: Tag {
    result.has(tag) == (not tagging.has_letter(tag) and tagging.count(tag) > 0)
  }

  claim every tag, count in result { count == tagging.count(tag) }

  var counts = Map<Tag, Int>()
  for _, marks in tagging.messages {
    invariant every tag: Tag {
      (counts.get(tag) else 0) + _rest.entry_list().count(entry => entry.value.side.has(tag))
        == tagging.messages.count((_, each) => each.side.has(tag))
    }

    invariant every _, count in counts { count > 0 }

    // A side file that was edited by hand may repeat a tag.
    spec earlier = counts
    tags = Set.of(marks.side)
    for counted in tags {
      invariant every tag: Tag {
        counts.get(tag)
          == if tags.has(tag) and not _rest.has(tag) {
            (earlier.get(tag) else 0) + 1
          } else {
            earlier.get(tag)
          }
      }

      counts.increment(counted)
    }
  }

  counts.filter((tag, _) => letter_of(tagging.legend, tag) is none)
}

pub fn commonest_first(counts: Map<Tag, Int>) -> List<Tag> {
  claim every tag: Tag { result.has(tag) == counts.has(tag) }
  claim every later in 0..result.size, earlier in 0..later {
    result[earlier] != result[later] and counts[result[earlier]] >= counts[result[later]]
  }

  counts.keys().sorted_by(tag => (-counts[tag], tag[..]))
}

pub spec fn adds(additions: Map<Text, List<Tag>>, id: Text, tag: Tag) -> Bool {
  additions.get(id) is some(tags) and tags.has(tag)
}

// Adds tags to messages, and finds letters for them.
pub fn add_tags(edit tagging: Tagging, additions: Map<Text, List<Tag>>) {
  claim every id: Text, tag: Tag {
    tagging.has(id, tag) == ((old tagging).has(id, tag) or adds(additions, id, tag))
  }

  earlier = letterless_counts(tagging)
  for message, tags in additions {
    invariant every id: Text, tag: Tag {
      tagging.has(id, tag)
        == ((old tagging).has(id, tag) or (not _rest.has(id) and adds(additions, id, tag)))
    }

    tagging.add(message, tags)
  }

  grown = letterless_counts(tagging).filter((tag, count) => earlier.get(tag) != count)
  give_letters(edit tagging, commonest_first(grown), Set.of(earlier.keys()))
}

// Any of these tags may have an unused letter. When there's none, a tag that's new to the folder
// takes the rarest tag's. One that was evicted doesn't, or two tags could take turns forever.
fn give_letters(edit tagging: Tagging, tags: [Tag], evicted: Set<Tag>) {
  claim every id: Text, tag: Tag { tagging.has(id, tag) == (old tagging).has(id, tag) }
  claim before Tagging.reassign(now, letter, _) { is_rarest(now, letter) }

  var rarest = rarest_letter(tagging), given = no_letters
  for tag in tags {
    // If the rarest is a tag that came before this one, then this one is rarer still.
    Candidate { letter, use_count: count } = rarest else return
    if given[letter] { return }
    if count > 0 and evicted.has(tag) { continue }

    tagging.reassign(letter, tag)
    given[letter] = true
    rarest = rarest_letter(tagging)
  }
}

// Frees the unused letters, and gives the letters to the commonest tags.
pub fn tidy(edit tagging: Tagging) {
  claim every id: Text, tag: Tag { tagging.has(id, tag) == (old tagging).has(id, tag) }

  // Reassigning a letter to its own tag clears what an interrupted eviction left in the side file.
  for letter in 0..letter_count {
    if tagging.legend[letter] is some(tag) {
      tagging.reassign(letter, if use_count(tagging, letter) > 0 { tag } else { none })
    }
  }

  counts = letterless_counts(tagging)
  for tag in commonest_first(counts) {
    rarest = rarest_letter(tagging) else return
    if rarest.use_count >= counts[tag] { return }
    tagging.reassign(rarest.letter, tag)
  }
}
