// The terms in which recycling.stet claims that the right tags get the letters. They rest on
// `Tagging.count`, and on none of the code that makes the choice.
import ./legend { Tag }
import ./letters { Letter, letter_count }
import ./tagging { Tagging }

pub spec fn is_new(tagging: Tagging, tag: Tag) -> Bool {
  not tagging.has_letter(tag) and tagging.count(tag) == 0
}

pub spec fn is_blank(tagging: Tagging, letter: Letter) -> Bool {
  tagging.legend[letter] is none and not tagging.is_carried(letter)
}

// A letter that's in use but isn't in the legend means something that we don't know, so it stays.
pub spec fn is_stray(tagging: Tagging, letter: Letter) -> Bool {
  tagging.legend[letter] is none and tagging.is_carried(letter)
}

pub spec fn has_only_strays(tagging: Tagging) -> Bool {
  every letter in 0..letter_count { is_stray(tagging, letter) }
}

pub spec fn keeps_strays(was: Tagging, now: Tagging) -> Bool {
  every letter in 0..letter_count { is_stray(now, letter) == is_stray(was, letter) }
}

// Another program's legend may give one tag several letters.
pub spec fn is_duplicate(tagging: Tagging, letter: Letter) -> Bool {
  any other in 0..letter_count {
    other != letter and tagging.legend[other] == tagging.legend[letter]
  }
}

// Whether a tag on `count` messages has no letter to gain: none is blank, or has a rarer tag.
pub spec fn is_outranked(tagging: Tagging, count: Int) -> Bool {
  every letter in 0..letter_count {
    if tagging.legend[letter] is some(holder) {
      count <= tagging.count(holder)
    } else {
      tagging.is_carried(letter)
    }
  }
}

// No tag that's in use has lost its letter.
pub spec fn evicts_nothing(was: Tagging, now: Tagging) -> Bool {
  every letter in 0..letter_count {
    if was.legend[letter] is some(tag) { now.has_letter(tag) or now.count(tag) == 0 }
  }
}

// A tag has lost its letter only if none is blank, and no tag that kept its own is rarer.
pub spec fn evicts_only_rarest(was: Tagging, now: Tagging) -> Bool {
  every lost in 0..letter_count {
    if was.legend[lost] is some(evicted) and not now.has_letter(evicted) {
      every letter in 0..letter_count {
        not is_blank(now, letter)
          and if now.legend[letter] is some(kept) and was.legend[letter] == kept {
            now.count(evicted) <= now.count(kept)
          }
      }
    }
  }
}

pub spec fn has_no_unused_letter(tagging: Tagging) -> Bool {
  every letter in 0..letter_count {
    if tagging.legend[letter] is some(tag) { tagging.count(tag) > 0 }
  }
}

// A tag that's in use goes without a letter only if it has none to gain.
pub spec fn favors_commonest(tagging: Tagging) -> Bool {
  every tag: Tag {
    if tagging.count(tag) > 0 {
      tagging.has_letter(tag) or is_outranked(tagging, tagging.count(tag))
    }
  }
}

// Whether this is the only letter of a tag that's in use.
pub spec fn is_needed(tagging: Tagging, letter: Letter) -> Bool {
  tagging.legend[letter] is some(tag)
    and tagging.count(tag) > 0
    and not is_duplicate(tagging, letter)
}

// A needed letter has kept its tag, or has passed to one that's on more messages.
pub spec fn yields_only_to_commoner(was: Tagging, now: Tagging) -> Bool {
  every letter in 0..letter_count {
    if is_needed(was, letter) and was.legend[letter] is some(first) {
      now.legend[letter] is some(last) and (last == first or now.count(last) > now.count(first))
    }
  }
}
