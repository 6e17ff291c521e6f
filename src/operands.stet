// Turns the messages on a command line, each given by its id, name or path, into ids.
import cli
import io
import system { Setting }
import ./locations { Identity, identity_at, real_path }
import ./names { Place, id_from_argument }
import ./problems { Problem }

// For a command on a mailbox, where any path stands for its id.
pub fn ids_of(messages: [Text]) -> List<Text> { messages.map(message => id_from_argument(message)) }

// For a command on one or two folders. An id is only unique within a folder, so this fails for a
// path that leads to any file but a message of these folders.
pub fn checked_ids(messages: [cli.Setting], folders: [cli.File]) -> List<Text> {
  places = folders.flat_map(folder => Place.all.map(place => place.path_in(folder.path())))
  identities = places.filter_map(place => known_identity(place))
  for message in messages {
    path = message.setting()
    if not path.has('/') { continue }
    is_in_place =
      known_identity("{path.parent_folder()}") is some(parent) and identities.has(parent)
    if not is_in_place and leads_elsewhere(path, places) {
      folder_names = folders.map(folder => "{folder.text()}")
      fail Problem.foreign_path("{path}", folder_names.join(" or "))
    }
  }

  messages.map(message => id_from_argument(message.text()))
}

// For a name that isn't in one of these places. It may be a link to a message that is, with its id.
fn leads_elsewhere(path: Setting, places: [Path]) -> Bool {
  file = destination_of("{path}") else return false
  is_message = places.any(place => destination_of(place) == file.cut_last('/').0)
  not is_message or id_from_argument(file) != id_from_argument(path)
}

// If it can't be looked up, nor can a path below it, and that's the failure to report.
fn known_identity(directory: Path) -> Identity? {
  identity_at(directory) catch _ { none }
}

// Returns none if the path leads nowhere.
fn destination_of(path: Path) -> Text? {
  real_path(path) catch io.Error { reason: :missing | :not_folder | :invalid, .. } { return none }
}
