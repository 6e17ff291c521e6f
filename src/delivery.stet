// Stores a new message, with its tags. They're on the disk before the message appears.
import ./legend { Tag }
import ./locks { FolderLock }
import ./maildir { Maildir }
import ./names { FileName }
import ./notes
import ./recycling
import ./store { Store }

// Long enough for the usual change, or a few other deliveries, to finish.
const max_lock_wait = 1s

// Returns the message's id.
pub fn deliver(folder: Path, tags: [Tag]) -> Text {
  claim if succeeds { Maildir.publish(draft_name: result) returned _ }

  // The message doesn't appear until its tags are in a note, or in the folder's legend and side
  // file.
  claim before Maildir.publish(_, message, _) {
    tags.is_empty()
      or notes.leave(_, message, tags) returned _
      or try_admit(_, message, tags) returned some(_)
  }

  maildir = Maildir.open(folder)
  id = maildir.receive()  // The sender may be slow, so this comes before the lock.
  name = FileName { place: :new, name: id }
  if not tags.is_empty() {
    if try_admit(maildir, id, tags) is some(locked) {
      locked.maildir.publish(id, name.with_letters(locked.tagging.messages[id].letters))
      return id
    }

    notes.leave(maildir, id, tags) catch e {
      maildir.discard(id)
      fail e
    }
  }

  // With no letters, it doesn't depend on the legend, and so needs no lock.
  maildir.publish(id, name)
  id
}

// Records the message's tags, as a move would, and returns the folder, still locked. Mail has to
// keep arriving, so if anything is in the way, such as another tool, a damaged legend or a lack of
// inotify watches, this just returns none. A change that stops partway alters no message's tags.
fn try_admit(maildir: Maildir, id: Text, tags: [Tag]) -> Store? {
  // The message gets just these tags, and every other keeps its own.
  claim before Store.commit(locked, goal) {
    every message: Text, tag: Tag {
      goal.has(message, tag)
        == (locked.tagging.has(message, tag) or (message == id and tags.has(tag)))
    }
  }

  claim if result is some(locked) {
    Store.commit returned _ and every tag in tags { locked.tagging.has(id, tag) }
  }

  {
    lock = FolderLock.giving_way(maildir, max_lock_wait)
    reopened = lock.reopen(maildir.path)  // The caller keeps its own, in case it needs a note.
    var locked = Store.open(lock, reopened)
    var goal = locked.baseline()
    recycling.add_tags(edit goal, Map.of([id], each => (each, tags)))
    locked.commit(goal)
    locked
  } catch _ {
    none
  }
}
