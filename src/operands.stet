// The messages that a command on one or two folders is given, by id, name or path.
import cli
import io
import system { Setting }
import ./maildir { Identity }
import ./names { id_from_argument }
import ./problems { Problem }

// Returns them as text. An id is only unique within a folder, so this fails for a path that leads
// to any file but a message of these folders.
pub fn checked(messages: [cli.Setting], folders: [cli.File]) -> List<Text> {
  places = folders.flat_map(folder => places_of(folder.path()))
  identities = places.filter_map(place => identity_at(place))
  for message in messages {
    path = message.setting()
    if not path.has('/') { continue }
    is_in_place = identity_at("{path.parent_folder()}") is some(parent) and identities.has(parent)
    if not is_in_place and leads_elsewhere(path, places) {
      folder_names = folders.map(folder => "{folder.text()}")
      fail Problem.foreign_path("{path}", folder_names.join(" or "))
    }
  }

  messages.map(message => "{message.text()}")
}

fn places_of(folder: Path) -> List<Path> { ["{folder}/new", "{folder}/cur"] }

// For a name that isn't in one of these places. It may be a link to a message that is, with its id.
fn leads_elsewhere(path: Setting, places: [Path]) -> Bool {
  file = real_path("{path}") else return false
  is_message = places.any(place => real_path(place) == file.cut_last('/').0)
  not is_message or id_from_argument(file) != id_from_argument(path)
}

// If it can't be looked up, nor can a path below it, and that's the failure to report.
fn identity_at(directory: Path) -> Identity? {
  stat = try (io.stat(directory) catch _ { none })
  (stat.device, stat.inode)
}

// Returns none if the path leads nowhere.
fn real_path(path: Path) -> Text? {
  match Disk.real_path(path) {
    :ok(real) => real
    :failed(:missing | :not_folder | :invalid) => none
    :failed(reason) => fail io.error(path, reason)
  }
}
