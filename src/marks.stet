// What's recorded about one message's tags, and what that means under a legend.
import ./legend { Legend, Tag }
import ./letters { Letters, letter_count, no_letters }

pub data Marks {
  letters: Letters = no_letters,  // in its file's name
  side: List<Tag> = [],           // in the folder's side file
}

pub spec fn spells(legend: Legend, letters: Letters, tag: Tag) -> Bool {
  any letter in 0..letter_count { letters[letter] and legend[letter] == tag }
}

// This defines a message's tags. It's harmless to record one both ways, so a tag can change places
// by being written in the new one before it's erased from the old.
pub spec fn has_tag(legend: Legend, marks: Marks, tag: Tag) -> Bool {
  spells(legend, marks.letters, tag) or marks.side.has(tag)
}

// Returns the message's tags, sorted, with no repeats.
pub fn Marks.tags(self, legend: Legend) -> List<Tag> {
  claim every tag: Tag { result.has(tag) == has_tag(legend, self, tag) }

  var tags = copy @side
  for letter in 0..letter_count {
    invariant every tag: Tag {
      tags.has(tag)
        == (@side.has(tag) or any done in 0..letter { @letters[done] and legend[done] == tag })
    }

    if @letters[letter] and legend[letter] is some(tag) { tags.push(tag) }
  }

  tags.sort()
  tags.dedup()
  tags
}
