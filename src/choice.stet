// Which messages a command on a mailbox is about.
import ./legend { Tag }
import ./letters { letter_char }
import ./problems { Problem }
import ./tagging { Tagging }

pub data Choice {
  ids: Set<Text> = Set(),  // If there are none, any message will do.
  tags: List<Tag> = [],
  without: List<Tag> = [],
}

// Messages of one folder, by id, with their tags.
pub type Listing = Map<Text, List<Tag>>

pub fn listing_of(tagging: Tagging, ids: [Text]) -> Listing {
  Map.of(ids, id => (id, tagging.tags_of(id) else panic("these messages are in the folder")))
}

pub spec fn Choice.takes(self, tagging: Tagging, id: Text) -> Bool {
  tagging.messages.has(id)
    and (@ids.is_empty() or @ids.has(id))
    and (every tag in @tags { tagging.has(id, tag) })
    and every tag in @without { not tagging.has(id, tag) }
}

// Returns the chosen messages of one folder.
pub fn Choice.apply(self, tagging: Tagging) -> Listing {
  // No message is said to lack a tag unless all of its tags are known.
  claim if succeeds and not @without.is_empty() {
    every id, _ in result { not tagging.is_in_doubt(id) }
  }

  // That's the only reason to refuse.
  claim if fails {
    not @without.is_empty()
      and any id, _ in tagging.messages { @takes(tagging, id) and tagging.is_in_doubt(id) }
  }

  claim if succeeds {
    (every id: Text { result.has(id) == @takes(tagging, id) }) and every id, tags in result {
      every tag: Tag { tags.has(tag) == tagging.has(id, tag) }
    }
  }

  var chosen = Map<Text, List<Tag>>()
  for id, marks in tagging.messages {
    if not @ids.is_empty() and not @ids.has(id) { continue }
    tags = marks.tags(tagging.legend)
    if @tags.all(tag => tags.has(tag)) and not @without.any(tag => tags.has(tag)) {
      if not @without.is_empty() and marks.stray_letter(tagging.legend) is some(letter) {
        fail Problem.unknown_letter(id, letter_char(letter))
      }

      chosen[id] = tags
    }
  }

  chosen
}
