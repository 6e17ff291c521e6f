// The tags of messages that were delivered without the folder's lock.
//
// Such a delivery can't touch the legend or the side file. So it leaves its tags in a file of their
// own, a note, before the message appears. They count as side tags, until the folder's next change
// has copied them to the side file and removed the note.
import json { Json }
import ./index { Index }
import ./legend { Tag }
import ./maildir { Maildir }
import ./names { is_message }
import ./problems { Problem }

const prefix = "mailtag-note-"
const suffix = ".json"

data Note { tags: List<Tag> }
Note is Json { is_saved = true }

fn name_of(id: Str) -> Text { "{prefix}{id}{suffix}" }

// The message has to be waiting in tmp/, or the note would be taken for a stale one.
pub fn leave(maildir: Maildir, id: Str, tags: [Tag]) {
  maildir.save_for_owner(name_of(id), json.encode(Note { tags }))
}

// A folder's notes, by message id.
pub type Notes {
  pub readonly tags: Map<Text, List<Tag>> = Map(),
  absent: List<Text> = [],  // Their messages are still to come, or have gone.
}

// A note comes before its message, so this finds the note of every message that's in the index.
pub fn Notes.read(maildir: Maildir, index: Index) -> Notes {
  var notes = Notes {}
  for name in maildir.top.list_names() {
    id = name.strip_prefix(prefix)?.strip_suffix(suffix) else continue
    if index.has_message(id) {
      notes.tags[id] = load(maildir, name).tags
    } else if is_message(id) {
      notes.absent.push(id)
    }
  }

  notes
}

fn load(maildir: Maildir, name: Str) -> Note {
  json.decode_saved<Note>(maildir.top.read(name)) catch json.Error(reason) {
    fail Problem.damaged_json(maildir.top.name_of(name), reason)
  }
}

// Removes the notes, apart from those of deliveries that were under way when they were read. The
// side file has to have their tags by now.
pub fn Notes.remove(
  edit self,
  maildir: Maildir,
  edit index: Index,
  is_moving_in: fn(Text) -> Bool,
) {
  // The draft is looked for first, since a message leaves tmp/ as it arrives.
  finished = @absent.filter(id => is_moving_in(id) or not maildir.tmp.exists(id))
  if not finished.is_empty() {
    // Catching up isn't enough. If the folder's path led elsewhere for a moment, the watches may be
    // on another folder, and wouldn't report an arrival.
    index.list(maildir)
    index.catch_up(maildir)
  }

  stale = finished.filter(id => not index.has_message(id))
  unneeded = @tags.keys() + stale
  for id in unneeded { maildir.top.remove(name_of(id), durable: false) }
  if not unneeded.is_empty() { maildir.top.sync() }
  self = Notes {}
}
