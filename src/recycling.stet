// Decides which tags get the letters.
import ./legend { Tag, letter_of }
import ./letters { Letter, letter_count, no_letters }
import ./rarity {
  evicts_nothing, evicts_only_rarest, favors_commonest, has_no_unused_letter, has_only_strays,
  is_blank, is_duplicate, is_needed, is_new, is_outranked, is_stray, keeps_strays,
  yields_only_to_commoner,
}
import ./tagging { Tagging }

// Counts the messages that carry a letter, or have its tag in the side file.
pub fn use_count(tagging: Tagging, letter: Letter) -> Int {
  claim result == tagging.reach(letter)

  // That's its tag's count, unless another program's legend gives the tag a second letter.
  claim if tagging.legend[letter] is some(tag) {
    result <= tagging.count(tag) and (result == tagging.count(tag) or is_duplicate(tagging, letter))
  }

  claim if tagging.legend[letter] is none { (result > 0) == is_stray(tagging, letter) }

  tagging.messages.count((_, marks) => {
    marks.letters[letter] or (tagging.legend[letter] is some(tag) and marks.side.has(tag))
  })
}

spec fn is_rarest(tagging: Tagging, letter: Letter) -> Bool {
  not is_stray(tagging, letter) and every other in 0..letter_count {
    is_stray(tagging, other) or use_count(tagging, letter) <= use_count(tagging, other)
  }
}

// Tidying compares with a letter's reach, so this is what keeps an evicted tag outranked.
spec fn is_below_every_letter(tagging: Tagging, count: Int) -> Bool {
  every letter in 0..letter_count { is_stray(tagging, letter) or count <= tagging.reach(letter) }
}

data Candidate { letter: Letter, use_count: Int }

// Returns the letter that's cheapest to give a new meaning.
fn rarest_letter(tagging: Tagging) -> Candidate? {
  claim (result is none) == has_only_strays(tagging)
  claim if result is some(rarest) {
    is_rarest(tagging, rarest.letter) and rarest.use_count == use_count(tagging, rarest.letter)
  }

  // A blank letter goes first, and other ties go to the earliest letter.
  claim if result is some(rarest) {
    if tagging.legend[rarest.letter] is none {
      every earlier in 0..rarest.letter { not is_blank(tagging, earlier) }
    } else {
      is_outranked(tagging, rarest.use_count) and every earlier in 0..rarest.letter {
        is_stray(tagging, earlier) or use_count(tagging, earlier) > rarest.use_count
      }
    }
  }

  var rarest: Candidate? = none
  for letter in 0..letter_count {
    candidate = Candidate { letter, use_count: use_count(tagging, letter) }

    // Recycle a letter only when there's no blank one.
    if tagging.legend[letter] is none {
      if candidate.use_count == 0 { return candidate }
    } else if rarest is not some(best) or candidate.use_count < best.use_count {
      rarest = candidate
    }
  }

  rarest
}

// Counts the messages of each tag that has no letter.
pub fn letterless_counts(tagging: Tagging) -> Map<Tag, Int> {
  claim every tag: Tag {
    result.has(tag) == (not tagging.has_letter(tag) and tagging.count(tag) > 0)
  }

  claim every tag, count in result { count == tagging.count(tag) }

  var counts = Map<Tag, Int>()
  for _, marks in tagging.messages {
    invariant every tag: Tag {
      (counts.get(tag) else 0) + _rest.entry_list().count(entry => entry.value.side.has(tag))
        == tagging.messages.count((_, each) => each.side.has(tag))
    }

    invariant every _, count in counts { count > 0 }

    spec earlier = counts
    tags = Set.of(marks.side)  // A side file that was edited by hand may repeat a tag.
    for counted in tags {
      invariant every tag: Tag {
        counts.get(tag)
          == if tags.has(tag) and not _rest.has(tag) {
            (earlier.get(tag) else 0) + 1
          } else {
            earlier.get(tag)
          }
      }

      counts.increment(counted)
    }
  }

  counts.filter((tag, _) => letter_of(tagging.legend, tag) is none)
}

pub fn commonest_first(counts: Map<Tag, Int>) -> List<Tag> {
  claim every tag: Tag { result.has(tag) == counts.has(tag) }
  claim every later in 0..result.size, earlier in 0..later {
    result[earlier] != result[later] and counts[result[earlier]] >= counts[result[later]]
  }

  counts.keys().sorted_by(tag => (-counts[tag], tag[..]))
}

pub spec fn adds(additions: Map<Text, List<Tag>>, id: Text, tag: Tag) -> Bool {
  additions.get(id) is some(tags) and tags.has(tag)
}

spec fn is_added(additions: Map<Text, List<Tag>>, tag: Tag) -> Bool {
  any _, tags in additions { tags.has(tag) }
}

// Adds tags to messages, and finds letters for them.
pub fn add_tags(edit tagging: Tagging, additions: Map<Text, List<Tag>>) {
  claim every id: Text, tag: Tag {
    tagging.has(id, tag) == ((old tagging).has(id, tag) or adds(additions, id, tag))
  }

  // A new tag gets a letter, if there's any to give. When it comes with other tags, it goes without
  // only if every tag that has one is at least as common.
  claim every tag: Tag {
    if is_added(additions, tag) and is_new(old tagging, tag) and not tagging.has_letter(tag) {
      is_outranked(tagging, tagging.count(tag))
        and (has_only_strays(old tagging)
          or any other: Tag { other != tag and is_added(additions, other) })
    }
  }

  // No tag spreads without a letter while one is unused.
  claim every tag: Tag {
    if tagging.count(tag) > (old tagging).count(tag) {
      tagging.has_letter(tag) or is_outranked(tagging, 1)
    }
  }

  // A letter only passes to an added tag, and only a new tag evicts one that's in use.
  claim every letter in 0..letter_count {
    tagging.legend[letter] == (old tagging).legend[letter]
      or (tagging.legend[letter] is some(tag) and is_added(additions, tag))
  }

  claim evicts_nothing(old tagging, tagging)
    or any tag: Tag { is_added(additions, tag) and is_new(old tagging, tag) }
  claim evicts_only_rarest(old tagging, tagging) and keeps_strays(old tagging, tagging)

  earlier = letterless_counts(tagging)
  for message, tags in additions {
    invariant every id: Text, tag: Tag {
      tagging.has(id, tag)
        == ((old tagging).has(id, tag) or (not _rest.has(id) and adds(additions, id, tag)))
    }

    invariant every tag: Tag {
      is_added(additions, tag) or tagging.count(tag) == (old tagging).count(tag)
    }

    invariant tagging.legend == (old tagging).legend and keeps_strays(old tagging, tagging)

    tagging.add(message, tags)
  }

  prove every tag: Tag {
    if is_added(additions, tag) { tagging.count(tag) > 0 }
  }

  grown = letterless_counts(tagging).filter((tag, count) => earlier.get(tag) != count)
  prove every tag: Tag {
    if grown.has(tag) {
      is_added(additions, tag)
        and not tagging.has_letter(tag)
        and grown[tag] == tagging.count(tag)
        and tagging.count(tag) > 0
    }
  }

  prove every tag: Tag {
    if grown.has(tag) and not earlier.has(tag) { is_new(old tagging, tag) }
  }

  ranked = commonest_first(grown)
  evicted = Set.of(earlier.keys())
  prove every tag in ranked {
    evicted.has(tag) or (is_added(additions, tag) and is_new(old tagging, tag))
  }

  give_letters(edit tagging, ranked, evicted)
}

// Finds letters for these messages' side tags, as if a move were only now bringing them.
pub fn readmit(edit tagging: Tagging, ids: [Text]) {
  claim every id: Text, tag: Tag { tagging.has(id, tag) == (old tagging).has(id, tag) }

  var arrivals = Map<Text, List<Tag>>()
  for message in ids {
    invariant every id: Text, tag: Tag {
      (tagging.has(id, tag) or adds(arrivals, id, tag)) == (old tagging).has(id, tag)
    }

    if edit tagging.messages.get(message) is some(marks) {
      arrivals.get_or_insert(message, []).append(replace(edit marks.side, []))
    }
  }

  add_tags(edit tagging, arrivals)
}

// Any of these tags may have an unused letter. When there's none, a tag that's new to the folder
// takes the rarest tag's. One that was evicted doesn't, or two tags could take turns forever.
fn give_letters(edit tagging: Tagging, tags: [Tag], evicted: Set<Tag>) {
  proved require every tag in tags { not tagging.has_letter(tag) and tagging.count(tag) > 0 }
  proved require every later in 0..tags.size, earlier in 0..later {
    tags[earlier] != tags[later] and tagging.count(tags[earlier]) >= tagging.count(tags[later])
  }

  claim every id: Text, tag: Tag { tagging.has(id, tag) == (old tagging).has(id, tag) }
  claim every tag: Tag { tagging.count(tag) == (old tagging).count(tag) }
  claim before Tagging.reassign(now, letter, _) { is_rarest(now, letter) }
  claim every tag in tags {
    tagging.has_letter(tag)
      or is_outranked(tagging, if evicted.has(tag) { 1 } else { tagging.count(tag) })
  }

  claim if tags.all(tag => evicted.has(tag)) {
    evicts_nothing(old tagging, tagging)
  } else {
    has_only_strays(tagging) or tagging.legend != (old tagging).legend
  }

  claim every letter in 0..letter_count {
    tagging.legend[letter] == (old tagging).legend[letter]
      or (tagging.legend[letter] is some(tag) and tags.has(tag))
  }

  claim evicts_only_rarest(old tagging, tagging) and keeps_strays(old tagging, tagging)

  var rarest = rarest_letter(tagging), given = no_letters
  for at, tag in tags {
    invariant every each: Tag { tagging.count(each) == (old tagging).count(each) }
    invariant keeps_strays(old tagging, tagging)
    invariant rarest == rarest_letter(tagging)
    invariant every letter in 0..letter_count {
      if given[letter] {
        tagging.legend[letter] is some(holder)
          and tags[..at].has(holder)
          and not is_duplicate(tagging, letter)
      } else {
        tagging.legend[letter] == (old tagging).legend[letter]
      }
    }

    invariant every done in tags[..at] {
      tagging.has_letter(done) or (evicted.has(done) and is_outranked(tagging, 1))
    }

    invariant if tags.all(each => evicted.has(each)) { evicts_nothing(old tagging, tagging) }
    invariant evicts_only_rarest(old tagging, tagging)

    // If the rarest is a tag that came before this one, then this one is rarer still.
    Candidate { letter, use_count: count } = rarest else return
    if given[letter] { return }
    if count > 0 and evicted.has(tag) { continue }

    tagging.reassign(letter, tag)
    given[letter] = true
    rarest = rarest_letter(tagging)
  }
}

// Frees the unused letters, and gives the letters to the commonest tags.
pub fn tidy(edit tagging: Tagging) {
  claim every id: Text, tag: Tag { tagging.has(id, tag) == (old tagging).has(id, tag) }
  claim has_no_unused_letter(tagging) and keeps_strays(old tagging, tagging)
  claim favors_commonest(tagging) and yields_only_to_commoner(old tagging, tagging)

  free_unused_letters(edit tagging)
  promote_common_tags(edit tagging)
}

fn free_unused_letters(edit tagging: Tagging) {
  claim every id: Text, tag: Tag { tagging.has(id, tag) == (old tagging).has(id, tag) }
  claim every tag: Tag { tagging.count(tag) == (old tagging).count(tag) }
  claim has_no_unused_letter(tagging) and keeps_strays(old tagging, tagging)
  claim every letter in 0..letter_count {
    tagging.legend[letter] == (old tagging).legend[letter]
      or (tagging.legend[letter] is none and not is_needed(old tagging, letter))
  }

  // Reassigning a letter to its own tag clears what an interrupted eviction left in the side file.
  for letter in 0..letter_count {
    if tagging.legend[letter] is some(tag) {
      tagging.reassign(letter, if use_count(tagging, letter) > 0 { tag } else { none })
    }
  }
}

fn promote_common_tags(edit tagging: Tagging) {
  proved require has_no_unused_letter(tagging)
  claim every id: Text, tag: Tag { tagging.has(id, tag) == (old tagging).has(id, tag) }
  claim every tag: Tag { tagging.count(tag) == (old tagging).count(tag) }
  claim has_no_unused_letter(tagging) and keeps_strays(old tagging, tagging)
  claim favors_commonest(tagging) and yields_only_to_commoner(old tagging, tagging)

  counts = letterless_counts(tagging)
  ranked = commonest_first(counts)
  for at, tag in ranked {
    invariant every each: Tag { tagging.count(each) == (old tagging).count(each) }
    invariant yields_only_to_commoner(old tagging, tagging)
    invariant every letter in 0..letter_count {
      tagging.legend[letter] == (old tagging).legend[letter]
        or (tagging.legend[letter] is some(holder)
          and ranked[..at].has(holder)
          and not is_duplicate(tagging, letter))
    }

    invariant every each: Tag {
      if not tagging.has_letter(each) and tagging.count(each) > 0 {
        ranked[at..].has(each)
          or (is_below_every_letter(tagging, tagging.count(each))
            and is_outranked(tagging, tagging.count(each)))
      }
    }

    rarest = rarest_letter(tagging) else return
    if rarest.use_count >= counts[tag] { return }
    prove not tagging.has_letter(tag)
    tagging.reassign(rarest.letter, tag)
    prove use_count(tagging, rarest.letter) == tagging.count(tag)
  }
}
