// What's made in a folder is private, so it has to belong to the folder's owner.
import file_details
import io
import unix
import ./problems { Problem }

// Fails if there's a folder at this path, and it isn't the caller's own. It needn't be readable.
pub fn check_path(path: Path) {
  if file_details.metadata(path, follow: true) is some(details) and details.kind is :folder {
    check(details, "{path}")
  }
}

// Fails if the folder isn't the caller's own.
pub fn check_folder(folder: io.Folder) {
  claim if succeeds {
    any file_details.metadata_of<io.Folder>(opened) returned details {
      identical(opened, folder) and any Process.user() returned caller { caller == details.user }
    }
  }

  check(file_details.metadata_of(folder), folder.name)
}

fn check(details: unix.Metadata, name: Str) {
  if details.user != Process.user() { fail Problem.another_users(name) }
}

pub fn is_callers_own(folder: io.Folder) -> Bool {
  file_details.metadata_of(folder).user == Process.user()
}

// Makes a new file belong to the folder's owner.
pub fn give_to_owner(file: io.File, folder: io.Folder) {
  owner = file_details.metadata_of(folder)
  if file_details.metadata_of(file).user == owner.user { return }
  file_details.set_metadata(file, user: owner.user, group: owner.group) catch e {
    fail Problem.cannot_give(folder.name, e.reason)
  }
}
