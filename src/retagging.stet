// Adds and removes several tags at once, on the chosen messages of one folder.
import ./choice { Choice, Listing, listing_of }
import ./legend { Tag }
import ./recycling
import ./store { Store }
import ./tagging { Tagging }

pub data Retagging { added: List<Tag>, removed: List<Tag> }

// Whether a message with these tags would change.
pub fn Retagging.alters(self, tags: [Tag]) -> Bool {
  @added.any(tag => not tags.has(tag)) or @removed.any(tag => tags.has(tag))
}

// Returns the messages that changed, with their new tags.
pub fn Retagging.apply(self, edit folder: Store, choice: Choice) -> Listing {
  claim if succeeds { Store.commit returned _ }
  claim before Store.commit(locked, goal) {
    every id: Text, tag: Tag {
      goal.has(id, tag)
        == if choice.takes(locked.tagging, id) {
          @added.has(tag) or (locked.tagging.has(id, tag) and not @removed.has(tag))
        } else {
          locked.tagging.has(id, tag)
        }
    }
  }

  ids = choice.apply(folder.tagging).filter((_, tags) => @alters(tags)).keys()
  folder.commit(@planned(folder.baseline(), ids))
  listing_of(folder.tagging, ids)
}

// The removals come first, so that a renamed tag can take its old letter.
fn Retagging.planned(self, take goal: Tagging, ids: [Text]) -> Tagging {
  claim every id: Text, tag: Tag {
    result.has(id, tag)
      == if ids.has(id) {
        @added.has(tag) or ((old goal).has(id, tag) and not @removed.has(tag))
      } else {
        (old goal).has(id, tag)
      }
  }

  for at, message in ids {
    invariant every id: Text, tag: Tag {
      goal.has(id, tag)
        == ((old goal).has(id, tag) and not (ids[..at].has(id) and @removed.has(tag)))
    }

    spec earlier = goal
    for done, removed in @removed {
      invariant every id: Text, tag: Tag {
        goal.has(id, tag)
          == (earlier.has(id, tag) and not (id == message and @removed[..done].has(tag)))
      }

      goal.remove(message, removed)
    }
  }

  recycling.add_tags(edit goal, Map.of(ids, id => (id, @added)))
  goal
}
