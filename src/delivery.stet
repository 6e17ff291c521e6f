// Stores a new message, with its tags.
import ./legend { Tag }
import ./maildir { Maildir }
import ./names { FileName }
import ./notes

// Returns the message's id. With no letters, it doesn't depend on the legend, and needn't wait for
// a tool that's changing it.
pub fn deliver(folder: Path, tags: [Tag]) -> Text {
  claim if succeeds { Maildir.publish returned _ }

  maildir = Maildir.open(folder)
  id = maildir.receive()
  if not tags.is_empty() {
    notes.leave(maildir, id, tags) catch e {
      maildir.discard(id)
      fail e
    }
  }

  maildir.publish(id, FileName { place: :new, name: id })
  id
}
