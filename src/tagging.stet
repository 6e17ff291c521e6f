// One folder's tags, as a plain value.
import ./legend { Legend, Tag, empty_legend, with_meaning }
import ./letters { Letter, letter_count }
import ./marks { Marks, has_tag }

pub data Tagging {
  legend: Legend = empty_legend,
  messages: Map<Text, Marks> = Map(),  // by message id, with those that are about to move in
}

pub spec fn Tagging.has(self, id: Text, tag: Tag) -> Bool {
  @messages.get(id) is some(marks) and has_tag(@legend, marks, tag)
}

// Whether the message has a letter that the legend doesn't explain, and so may have any tag at all.
pub spec fn Tagging.is_in_doubt(self, id: Text) -> Bool {
  @messages.get(id) is some(marks)
    and any letter in 0..letter_count { marks.letters[letter] and @legend[letter] is none }
}

// The number of messages that have the tag. This is what makes a tag rare or common.
pub spec fn Tagging.count(self, tag: Tag) -> Int {
  @messages.count((_, marks) => has_tag(@legend, marks, tag))
}

pub spec fn Tagging.has_letter(self, tag: Tag) -> Bool {
  any letter in 0..letter_count { @legend[letter] == tag }
}

pub spec fn Tagging.is_carried(self, letter: Letter) -> Bool {
  any _, marks in @messages { marks.letters[letter] }
}

// The number of messages that a letter could serve. It's less than its tag's count only when some
// of them have that tag by a second letter.
pub spec fn Tagging.reach(self, letter: Letter) -> Int {
  @messages.count((_, marks) => {
    marks.letters[letter] or (@legend[letter] is some(tag) and marks.side.has(tag))
  })
}

// Returns a message's tags, or none if there's no such message.
pub fn Tagging.tags_of(self, id: Text) -> List<Tag>? {
  claim (result is not none) == @messages.has(id)
  claim if result is some(tags) {
    every tag: Tag { tags.has(tag) == @has(id, tag) }
  }

  @messages.get(id).map(marks => marks.tags(@legend))
}

// Adds tags to a message. One that isn't here yet is counted from now on, as a pending move.
pub fn Tagging.add(edit self, message: Text, added: [Tag]) {
  claim every id: Text, tag: Tag {
    @has(id, tag) == ((old self).has(id, tag) or (id == message and added.has(tag)))
  }

  claim every tag: Tag { added.has(tag) or @count(tag) == (old self).count(tag) }
  claim @legend == old @legend
  claim every letter in 0..letter_count {
    if @legend[letter] is none { @is_carried(letter) == (old self).is_carried(letter) }
  }

  edit marks = @messages.get_or_insert(message, Marks {})
  for tag in added { marks.add(@legend, tag) }
}

pub fn Tagging.remove(edit self, message: Text, removed: Tag) {
  claim every id: Text, tag: Tag {
    @has(id, tag) == ((old self).has(id, tag) and not (id == message and tag == removed))
  }

  if edit @messages.get(message) is some(marks) { marks.remove(@legend, removed) }
}

// Gives a letter a new meaning, or none. The tag that it stood for goes to the side file, and the
// new one comes from there.
pub fn Tagging.reassign(edit self, letter: Letter, meaning: Tag?) {
  // No message gains or loses a tag.
  claim every id: Text, tag: Tag { @has(id, tag) == (old self).has(id, tag) }
  claim every tag: Tag { @count(tag) == (old self).count(tag) }
  claim @legend == with_meaning(old @legend, letter, meaning)
  claim every other in 0..letter_count {
    other == letter or @is_carried(other) == (old self).is_carried(other)
  }

  claim every other in 0..letter_count {
    if other != letter and @legend[other] != meaning { @reach(other) >= (old self).reach(other) }
  }

  claim if meaning is none { not @is_carried(letter) }

  for _, edit marks in @messages { marks.reassign(@legend, letter, meaning) }
  @legend[letter] = meaning
}
