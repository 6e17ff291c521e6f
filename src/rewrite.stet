// A change to a folder takes many renames and two files, and can be cut off after any of them. So
// it's written in five stages, each of which leaves every message with the right tags:
//
// 1. The side file gets each message's `bridge`.
// 2. File names lose the letters that are being reassigned.
// 3. The legend changes.
// 4. File names get their final letters.
// 5. The side file gets its final contents.
import ./legend { Legend, Tag }
import ./letters { Letters, letter_count, no_letters }
import ./marks { Marks, has_tag }

pub type Rewrite { from: Legend, to: Legend, pub readonly reassigned: Letters }
  claim every letter in 0..letter_count { @reassigned[letter] == (@from[letter] != @to[letter]) }

pub fn Rewrite.new(from: Legend, to: Legend) -> Rewrite {
  var reassigned = no_letters
  for letter in 0..letter_count { reassigned[letter] = from[letter] != to[letter] }
  Rewrite { from, to, reassigned }
}

// Returns those of the letters that a file may carry while the legend changes.
pub fn Rewrite.kept(self, letters: Letters) -> Letters {
  claim every letter in 0..letter_count {
    result[letter] == (letters[letter] and @from[letter] == @to[letter])
  }

  var kept = letters
  for letter in 0..letter_count { kept[letter] = letters[letter] and not @reassigned[letter] }
  kept
}

// Each tag is either as it was or as it will be. So one that the change leaves alone never comes or
// goes.
spec fn Rewrite.is_safe(self, was: Marks, will_be: Marks, legend: Legend, now: Marks) -> Bool {
  every tag: Tag {
    has_tag(legend, now, tag) == has_tag(@from, was, tag)
      or has_tag(legend, now, tag) == has_tag(@to, will_be, tag)
  }
}

// Returns what the side file holds for a message while its letters change: its final entry, and the
// tags that it keeps but that are getting another letter.
pub fn Rewrite.bridge(self, was: Marks, will_be: Marks) -> List<Tag> {
  // The message is safe after each of stages 1 to 4.
  claim @is_safe(was, will_be, @from, Marks { letters: was.letters, side: result })
  claim @is_safe(was, will_be, @from, Marks { letters: @kept(was.letters), side: result })
  claim @is_safe(was, will_be, @to, Marks { letters: @kept(was.letters), side: result })
  claim @is_safe(was, will_be, @to, Marks { letters: will_be.letters, side: result })

  var side = copy will_be.side
  for letter in 0..letter_count {
    invariant every done in 0..letter {
      if will_be.letters[done] and @to[done] is some(tag) and has_tag(@from, was, tag) {
        side.has(tag) or @kept(was.letters)[done]
      }
    }

    stays = was.letters[letter] and not @reassigned[letter]
    if will_be.letters[letter] and not stays and @to[letter] is some(tag) and was.has(@from, tag) {
      side.push_unique(tag)
    }
  }

  side
}
