// What's recorded about one message's tags, and what that means under a legend.
import ./legend { Legend, Tag, letter_of, with_meaning }
import ./letters { Letter, Letters, letter_count, no_letters }

pub data Marks {
  letters: Letters = no_letters,  // in its file's name
  side: List<Tag> = [],           // in the folder's side file
}

pub spec fn spells(legend: Legend, letters: Letters, tag: Tag) -> Bool {
  any letter in 0..letter_count { letters[letter] and legend[letter] == tag }
}

// This defines a message's tags. It's harmless to record one both ways, so a tag can change places
// by being written in the new one before it's erased from the old.
pub spec fn has_tag(legend: Legend, marks: Marks, tag: Tag) -> Bool {
  spells(legend, marks.letters, tag) or marks.side.has(tag)
}

pub fn Marks.has(self, legend: Legend, tag: Tag) -> Bool {
  claim result == has_tag(legend, self, tag)

  @side.has(tag) or any letter in 0..letter_count { @letters[letter] and legend[letter] == tag }
}

// Returns one of the message's letters that the legend doesn't explain.
pub fn Marks.stray_letter(self, legend: Legend) -> Letter? {
  claim (result is none)
    == every letter in 0..letter_count { not @letters[letter] or legend[letter] is not none }

  for letter in 0..letter_count {
    if @letters[letter] and legend[letter] is none { return letter }
  }

  none
}

// Returns the message's tags, sorted, with no repeats.
pub fn Marks.tags(self, legend: Legend) -> List<Tag> {
  claim every tag: Tag { result.has(tag) == has_tag(legend, self, tag) }

  var tags = copy @side
  for letter in 0..letter_count {
    invariant every tag: Tag {
      tags.has(tag)
        == (@side.has(tag) or any done in 0..letter { @letters[done] and legend[done] == tag })
    }

    if @letters[letter] and legend[letter] is some(tag) { tags.push(tag) }
  }

  tags.sort()
  tags.dedup()
  tags
}

// Records the tag by its letter if it has one, and otherwise on the side.
pub fn Marks.add(edit self, legend: Legend, added: Tag) {
  claim every tag: Tag {
    has_tag(legend, self, tag) == (tag == added or has_tag(legend, old self, tag))
  }

  if letter_of(legend, added) is some(letter) {
    @letters[letter] = true
  } else {
    @side.push_unique(added)
  }
}

pub fn Marks.remove(edit self, legend: Legend, removed: Tag) {
  claim every tag: Tag {
    has_tag(legend, self, tag) == (tag != removed and has_tag(legend, old self, tag))
  }

  @side.retain(tag => tag != removed)

  // Another program's legend may give one tag several letters.
  for letter in 0..letter_count {
    if legend[letter] == removed { @letters[letter] = false }
  }
}

// Rewrites the marks for a legend in which `letter` stands for `meaning`.
pub fn Marks.reassign(edit self, legend: Legend, letter: Letter, meaning: Tag?) {
  claim every tag: Tag {
    has_tag(with_meaning(legend, letter, meaning), self, tag) == has_tag(legend, old self, tag)
  }

  claim every other in 0..letter_count { other == letter or @letters[other] == old @letters[other] }
  claim every tag: Tag {
    if (old @side).has(tag) and meaning != tag { @side.has(tag) }
  }

  claim if meaning is none { not @letters[letter] }

  if @letters[letter] and legend[letter] is some(evicted) { @side.push_unique(evicted) }
  @letters[letter] = false
  if meaning is some(promoted) and @side.has(promoted) {
    @side.retain(tag => tag != promoted)
    @letters[letter] = true
  }
}
