// Finds the mail folders in a tree, while other programs may be making and renaming directories.
import cli
import io
import system
import unix
import ./locations { Identity, identity }
import ./maildir { is_mail_folder, subfolders }
import ./problems { Problem }
import ./watching

pub data Folder {
  path: Path,
  name: Text,  // as it's printed
  identity: Identity,
}

// Returns the folders in the order in which they're printed. It may miss one that's being renamed.
pub fn glance(top: cli.File) -> List<Folder> {
  in_order(walk(top, _ => {}))
}

// Like `glance`, but it misses no folder.
//
// A folder that's renamed can pass from where a search hasn't been to where it has. So each
// directory is watched before it's listed, and this fails if one was renamed meanwhile. It starts
// again if one may have been made, since a folder could have gone there unseen.
pub fn find_folders(top: cli.File, watcher: unix.Watcher) -> List<Folder> {
  loop {
    var watch_ids = Set<Int>()
    found = walk(top, path => watch_ids.add(watching.add_before_listing(watcher, path)))
    changes = watching.changes_so_far(watcher, top.text())
    kinds = changes
      .filter(change => change.is_folder and watch_ids.has(change.id))
      .map(change => change.kind)
    if kinds.has(:moved_away) or kinds.has(:moved_here) {
      fail Problem.renamed_meanwhile(top.text())
    }

    // This fails only for a directory that has been deleted, whose watch went with it.
    for watch_id in watch_ids { _ = watching.try_remove(watcher, watch_id) }
    has_lost_events = changes.any(change => change.kind is :events_lost)
    if not kinds.has(:created) and not has_lost_events { return in_order(found) }
  }
}

// Returns the mail folders in a tree, and fails if there are none. Each directory is passed to
// `enter` before it's listed.
fn walk(top: cli.File, enter: fn(Path) fails io.Error | Problem) -> List<Folder> {
  root = io.Folder.open_to_read(top.path())
  var found = List<Folder>()
  var waiting: List<(Text, Identity)> = [("", identity(root))]
  while waiting.pop() is some((below, its_identity)) {
    path = top.path().inside(below) else top.path()
    children = subdirectories(root, below, () => enter(path)) else continue
    is_found = is_mail_folder(name => children.any(child => child.name == name))
    if is_found {
      found.push(Folder { path, name: printed_name(top, below), identity: its_identity })
    }

    for child in children {
      if is_found and subfolders.has(child.name) { continue }
      further = if below.is_empty() { child.name } else { "{below}/{child.name}" }
      waiting.push((further, Identity.of(child.stat)))
    }
  }

  if found.is_empty() { fail Problem.no_folders(top.text()) }
  found
}

// Lists a directory, after calling `enter`. Returns none if it has just been deleted or renamed.
fn subdirectories(
  root: io.Folder,
  below: Str,
  enter: fn() fails io.Error | Problem,
) -> List<io.Entry>? {
  entries = {
    enter()
    root.list(below)
  } catch io.Error(e) {
    if below.is_empty() or e.reason is not :missing | :not_folder | :link { fail e }
    return none
  }

  entries.filter(entry => entry.stat.kind is :folder)
}

// It starts with the mailbox as the user spelled it. A Path would leave out each "/./".
fn printed_name(top: cli.File, below: Str) -> Text {
  var name: Text = top.text()
  while name.ends_with("/") { _ = name.pop() }
  if below.is_empty() { name } else { "{name}/{below}" }
}

// Sorts folders by the bytes of their names. If a mount shows one in two places, the first counts.
fn in_order(found: [Folder]) -> List<Folder> {
  var seen = Set<Identity>(), folders = List<Folder>()
  for folder in found.sorted_by(each => system.raw_name_bytes(each.name)) {
    if not seen.has(folder.identity) { folders.push(folder) }
    seen.add(folder.identity)
  }

  folders
}
