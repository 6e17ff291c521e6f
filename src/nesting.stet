// The rule that a mail folder's new/ or cur/ mustn't be a mail folder too. The inner one's legend
// and side file would look like the outer one's messages.
import file_details
import io
import system { Setting }
import ./locations { real_path }
import ./maildir { Maildir, is_mail_folder, is_open_mail_folder, subfolders }
import ./names { Place }
import ./problems { Problem }

// Fails if this folder has such a new/ or cur/.
pub fn check_existing(maildir: Maildir) {
  for place in Place.all {
    if is_open_mail_folder(maildir.folder(place)) {
      fail Problem.nested_folder(maildir.top.name_of(place.name))
    }
  }
}

// Fails if making a mail folder here would nest one in another.
//
// Of the directories that exist, only the deepest on the way gains anything. Of the new ones, only
// the last is a mail folder, and there's nothing in its subfolders. So any new nesting has the
// deepest as its outer folder or its inner one.
pub fn check_new(folder: Setting) {
  (deepest, to_make) = split_at_missing(folder)
  had = subfolders_in("{deepest}")
  gained = if to_make is [first, ..] { [first] } else { subfolders }

  // If the deepest won't be a mail folder, it can be neither.
  if not is_mail_folder(name => had.has(name) or gained.has(name)) { return }

  // The new folder would be the deepest's new/ or cur/.
  if to_make is [name] and is_place(name) { fail Problem.nested_folder("{folder}") }

  // If the deepest is a mail folder already, any other nesting was there before.
  if is_mail_folder(name => had.has(name)) { return }

  // It's about to become one, and its new/ or cur/ is one already.
  for place in Place.all {
    inner: Path = "{deepest}/{place.name}"
    if had.has(place.name) and is_mail_folder_at(inner) { fail Problem.nested_folder("{inner}") }
  }

  // It's about to become one, and is itself a mail folder's new/ or cur/.
  if is_place(real_name("{deepest}")) and is_mail_folder_at("{deepest}/..") {
    fail Problem.nested_folder("{deepest}")
  }
}

// Returns the part of a path that exists, and the names that come after it.
fn split_at_missing(path: Setting) -> (Setting, List<Text>) {
  var deepest: Setting = if path.starts_with("/") { "/" } else { "." }, to_make = List<Text>()
  for name in path.split_settings("/") {
    if name.is_empty() or name == "." { continue }
    next = if deepest == "." { name } else { deepest.join_path(name) }
    if to_make.is_empty() and io.exists("{next}") { deepest = next } else { to_make.push("{name}") }
  }

  (deepest, to_make)
}

// Returns those of a mail folder's subfolders that a directory has.
fn subfolders_in(directory: Path) -> List<Text> {
  subfolders.filter(name => {
    file_details.metadata("{directory}/{name}", follow: false)?.kind == :folder
  })
}

fn is_mail_folder_at(directory: Path) -> Bool {
  present = subfolders_in(directory)
  is_mail_folder(name => present.has(name))
}

fn is_place(name: Str) -> Bool { Place.from_name(name) is not none }

// Returns a directory's own name, even if the path ends in a link or in dots.
fn real_name(directory: Path) -> Text {
  real_path(directory).cut_last('/').1 else panic("a real path is absolute")
}
