// Keeps `init` from making a folder whose new/ or cur/ is a mail folder too. The inner one's legend
// and side file would look like the outer one's messages.
import file_details
import io
import system { Setting }
import ./locations { real_path }
import ./maildir { subfolders }
import ./names { Place }
import ./problems { Problem }

// Fails if making a mail folder here would do that.
//
// Of the directories that exist, only the deepest on the way gains anything. Of the new ones, only
// the last is a mail folder, and there's nothing in its subfolders.
pub fn check(folder: Setting) {
  (deepest, to_make) = split_at_missing(folder)
  gained = if to_make is [first, ..] { [first] } else { subfolders }
  lacking = lacked_by("{deepest}")
  if not lacking.all(name => gained.has(name)) { return }  // It won't be a mail folder.

  if to_make is [name] and is_place(name) { fail Problem.nested_folder("{folder}") }
  if lacking.is_empty() { return }

  // It's about to become one.
  for place in Place.all {
    inner: Path = "{deepest}/{place.name}"
    if not lacking.has(place.name) and lacked_by(inner).is_empty() {
      fail Problem.nested_folder("{inner}")
    }
  }

  if is_place(real_name("{deepest}")) and lacked_by("{deepest}/..").is_empty() {
    fail Problem.nested_folder("{deepest}")
  }
}

// Returns the part of a path that exists, and the names that come after it.
fn split_at_missing(path: Setting) -> (Setting, List<Text>) {
  var deepest: Setting = if path.starts_with("/") { "/" } else { "." }, to_make = List<Text>()
  for name in path.split_settings("/") {
    if name.is_empty() or name == "." { continue }
    next = if deepest == "." { name } else { deepest.join_path(name) }
    if to_make.is_empty() and io.exists("{next}") { deepest = next } else { to_make.push("{name}") }
  }

  (deepest, to_make)
}

// Returns the subfolders that a directory still needs, to be a mail folder.
fn lacked_by(directory: Path) -> List<Text> {
  subfolders.filter(name => {
    file_details.metadata("{directory}/{name}", follow: false)?.kind != :folder
  })
}

fn is_place(name: Str) -> Bool { Place.from_name(name) is not none }

// Returns a directory's own name, even if the path ends in a link or in dots.
fn real_name(directory: Path) -> Text {
  real_path(directory).cut_last('/').1 else panic("a real path is absolute")
}
