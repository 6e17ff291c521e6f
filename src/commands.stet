// The commands that read or change tags.
import io
import system
import ./legend { Tag }
import ./names
import ./problems { Problem }
import ./store
import ./tagging { Tagging }

// Prints a line for each message, with its id and its tags, separated by tabs.
pub fn list(folder: Path, messages: [Text], required: [Tag]) {
  tagging = store.snapshot(folder)
  ids = if messages.is_empty() { tagging.messages.keys().sorted() } else { ids_of(messages) }
  require_messages(tagging, ids)
  io.with_stdout(
    add => for id in ids {
      tags = tagging.tags_of(id) else panic("every id was found above")
      if required.all(tag => tags.has(tag)) { add(row([id] + tags)) }
    }
  )
}

fn ids_of(messages: [Text]) -> List<Text> {
  messages.map(message => names.id_from_argument(message))
}

fn require_messages(tagging: Tagging, ids: [Text]) {
  for id in ids {
    if not tagging.messages.has(id) { fail Problem.no_such_message(id) }
  }
}

// Names that aren't UTF-8 are printed as they were given, so that they can be passed back.
fn row(cells: [Text]) -> List<u8> {
  var line = List<u8>()
  for column, cell in cells {
    if column > 0 { line.push('\t') }
    for byte in system.raw_name_bytes(cell) {
      line.push(if byte < ' ' { '?' } else { byte })
    }
  }

  line.push('\n')
  line
}
