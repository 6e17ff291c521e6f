// The commands that read or change tags.
import io
import system
import ./legend { Tag }
import ./maildir { Maildir }
import ./moves
import ./names
import ./problems { Problem }
import ./recycling
import ./store { Store }
import ./tagging { Tagging }

// Prints a line for each message, with its id and its tags, separated by tabs.
pub fn list(folder: Path, messages: [Text], required: [Tag]) {
  tagging = store.snapshot(folder)
  ids = if messages.is_empty() { tagging.messages.keys().sorted() } else { ids_of(messages) }
  require_messages(tagging, ids)
  io.with_stdout(
    print => for id in ids {
      tags = tagging.tags_of(id) else panic("every id was found above")
      if required.all(tag => tags.has(tag)) { print(row([id] + tags)) }
    }
  )
}

pub fn add(folder: Path, tag: Tag, messages: [Text]) {
  ids = ids_of(messages)
  change(folder, (edit tagging) => {
    require_messages(tagging, ids)
    recycling.add_tags(edit tagging, Map.of(ids, id => (id, [tag])))
  })
}

pub fn remove(folder: Path, tag: Tag, messages: [Text]) {
  ids = ids_of(messages)
  change(folder, (edit tagging) => {
    require_messages(tagging, ids)
    for id in ids { tagging.remove(id, tag) }
  })
}

pub fn move(from: Path, to: Path, messages: [Text]) {
  moves.move(Maildir.open(from), Maildir.open(to), ids_of(messages))
}

// The lock is held from the read to the last write, so no other tool's change can be lost.
fn change<E>(folder: Path, plan: fn(edit Tagging) fails E) {
  var locked = Store.open(Maildir.open(folder))
  var goal = copy locked.tagging
  plan(edit goal)
  locked.commit(goal)
}

fn ids_of(messages: [Text]) -> List<Text> {
  messages.map(message => names.id_from_argument(message))
}

fn require_messages(tagging: Tagging, ids: [Text]) {
  for id in ids {
    if not tagging.messages.has(id) { fail Problem.no_such_message(id) }
  }
}

// Names that aren't UTF-8 are printed as they were given, so that they can be passed back.
fn row(cells: [Text]) -> List<u8> {
  var line = List<u8>()
  for column, cell in cells {
    if column > 0 { line.push('\t') }
    for byte in system.raw_name_bytes(cell) {
      line.push(if byte < ' ' { '?' } else { byte })
    }
  }

  line.push('\n')
  line
}
