// A change to a folder takes many renames and two files, and can be cut off after any of them. So
// it's written in five stages, each of which leaves every message with the right tags:
//
// 1. The side file gets each message's `bridge`.
// 2. File names lose the letters that are being reassigned.
// 3. The legend changes.
// 4. File names get their final letters.
// 5. Any notes are removed, and the side file gets its final contents.
import ./legend { Legend, Tag }
import ./letters { Letters, letter_count, no_letters }
import ./marks { Marks, has_tag }

pub type Rewrite { from: Legend, to: Legend, pub readonly reassigned: Letters }
  claim every letter in 0..letter_count { @reassigned[letter] == (@from[letter] != @to[letter]) }

pub fn Rewrite.new(from: Legend, to: Legend) -> Rewrite {
  var reassigned = no_letters
  for letter in 0..letter_count { reassigned[letter] = from[letter] != to[letter] }
  Rewrite { from, to, reassigned }
}

// Returns those of the letters that a file may carry while the legend changes.
pub fn Rewrite.kept(self, letters: Letters) -> Letters {
  claim every letter in 0..letter_count {
    result[letter] == (letters[letter] and @from[letter] == @to[letter])
  }

  var kept = letters
  for letter in 0..letter_count { kept[letter] = letters[letter] and not @reassigned[letter] }
  kept
}

// Each tag is either as it was or as it will be. So one that the change leaves alone never comes or
// goes.
spec fn Rewrite.is_safe(self, was: Marks, will_be: Marks, legend: Legend, now: Marks) -> Bool {
  every tag: Tag {
    has_tag(legend, now, tag) == has_tag(@from, was, tag)
      or has_tag(legend, now, tag) == has_tag(@to, will_be, tag)
  }
}

spec fn has_all(legend: Legend, marks: Marks, other_legend: Legend, other: Marks) -> Bool {
  every tag: Tag {
    if has_tag(other_legend, other, tag) { has_tag(legend, marks, tag) }
  }
}

// Returns what the side file holds for a message while its letters change: its old and final
// entries, and the tags whose letters are being reassigned.
pub fn Rewrite.bridge(self, was: Marks, will_be: Marks) -> List<Tag> {
  // The message is safe after each of stages 1 to 4.
  claim @is_safe(was, will_be, @from, Marks { letters: was.letters, side: result })
  claim @is_safe(was, will_be, @from, Marks { letters: @kept(was.letters), side: result })
  claim @is_safe(was, will_be, @to, Marks { letters: @kept(was.letters), side: result })
  claim @is_safe(was, will_be, @to, Marks { letters: will_be.letters, side: result })

  // It has all of its old tags after stages 1 to 3, and all of its final ones after stage 4. So an
  // interrupted rename of a tag leaves no message with neither name.
  claim has_all(@from, Marks { letters: was.letters, side: result }, @from, was)
  claim has_all(@from, Marks { letters: @kept(was.letters), side: result }, @from, was)
  claim has_all(@to, Marks { letters: @kept(was.letters), side: result }, @from, was)
  claim has_all(@to, Marks { letters: will_be.letters, side: result }, @to, will_be)

  var side = copy was.side
  if will_be.side != was.side {
    side.append(will_be.side.filter(tag => not was.side.has(tag)))
  }

  @cover(edit side, was.letters, @kept(was.letters))

  // If one tag has to wait for stage 5 to go, they all do. Otherwise a second run that chooses by
  // one of them could miss a message that still has another.
  if side != will_be.side and side.any(tag => not will_be.has(@to, tag)) {
    @cover(edit side, was.letters, will_be.letters)
  }

  side
}

// Adds the tags of the letters that are in `had` and not in `has`.
fn Rewrite.cover(self, edit side: List<Tag>, had: Letters, has: Letters) {
  claim every tag: Tag {
    side.has(tag)
      == ((old side).has(tag) or any letter in 0..letter_count {
        had[letter] and not has[letter] and @from[letter] == tag
      })
  }

  for letter in 0..letter_count {
    if had[letter] and not has[letter] and @from[letter] is some(tag) { side.push_unique(tag) }
  }
}
