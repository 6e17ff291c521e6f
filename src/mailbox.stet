// All of the mail folders in a tree, locked together, so that no message can pass between them.
//
// There may be hundreds. So only their locks stay open, and they're read one at a time.
import cli
import io
import system
import unix
import ./locations { Identity, identity, identity_at }
import ./locks { FolderLock, rank }
import ./maildir { Maildir, is_mail_folder, subfolders }
import ./problems { Problem }
import ./reading { View }
import ./store { Store }
import ./watching

pub data Folder {
  path: Path,
  name: Text,  // as it's printed
  identity: Identity,
}

pub type Mailbox {
  pub readonly folders: List<Folder>,  // in the order in which they're printed
  locks: Map<Identity, FolderLock>,
  spare_watcher: unix.Watcher? = none,  // Closing one is slow, so the folders take turns with it.
}

// A message may move to a new folder while we wait for the others. So this ends only when a look
// that began with all of its locks held finds just those folders. One that's made later can only
// get messages from outside.
pub fn Mailbox.lock(top: cli.File, shared: Bool) -> Mailbox {
  claim if succeeds {
    last find_folders(_, _) returned found
      and identical(found, result.folders)
      and every folder in found { result.locks.has(folder.identity) }
  }

  var locks = Map<Identity, FolderLock>(), folders = walk(top, _ => {})
  loop {
    // A folder that's found later is out of order, so waiting for it could deadlock (locks.stet).
    wait = if locks.is_empty() { forever } else { 0s }
    unlocked = folders.filter(folder => not locks.has(folder.identity))
    for folder in unlocked.sorted_by(each => rank(each.identity)) {
      lock = try_lock(folder, shared, wait) else {
        locks.clear()
        break
      }

      locks[folder.identity] = lock
    }

    // A user has few inotify instances, so none is kept while we wait.
    watcher = watching.open(top.text())
    folders = find_folders(top, watcher)
    if folders.size == locks.size and folders.all(folder => locks.has(folder.identity)) {
      return Mailbox { folders, locks, spare_watcher: watcher }
    }

    // A rename shows a moment before it's reported, so a folder that has gone gets another look.
    identities = Set.of(folders.map(folder => folder.identity))
    locks.retain((locked, _) => identities.has(locked))
  }
}

// Returns none if the folder stays busy, or has been deleted or replaced since it was found.
fn try_lock(folder: Folder, shared: Bool, wait: Duration) -> FolderLock? {
  {
    maildir = if shared { Maildir.open(folder.path) } else { Maildir.open_own(folder.path) }
    if identity(maildir.top) != folder.identity { return none }
    FolderLock.of(maildir, shared, wait)
  } catch e {
    if e is Problem(:not_maildir(_)) | io.Error(io.Error { reason: :busy | :missing, .. }) {
      return none
    }

    fail e
  }
}

// Returns the folder that a path leads to, however it's spelled.
pub fn Mailbox.folder_at(self, path: Path) -> Folder? {
  found = try identity_at(path)
  @folders.first_where(folder => folder.identity == found)
}

// Lets `look` read a folder. Nothing in the folder is changed.
pub fn Mailbox.read<E>(edit self, folder: Folder, look: fn(edit View) fails E) {
  lock = @locks[folder.identity]
  var view = View.of(lock, lock.reopen(folder.path), @spare_watcher.take())
  look(edit view)
  @spare_watcher = view.into_watcher()
}

// Opens a folder to change it. It's unlocked when it's closed, and can't be opened again. That's
// safe because no lock is taken after one is released, so other commands see all of a change or
// none.
pub fn Mailbox.open(edit self, folder: Folder) -> Store {
  lock = @locks.swap_remove(folder.identity) else panic("a folder is opened just once")
  maildir = lock.reopen(folder.path)
  Store.open(lock, maildir, @spare_watcher.take())
}

pub fn Mailbox.close(edit self, take folder: Store) { @spare_watcher = folder.into_watcher() }

// For a folder that needs no change. An earlier run may have made it, and been killed before it
// synced.
pub fn Mailbox.settle(self, folder: Folder) { @locks[folder.identity].settle(folder.path) }

// A folder that's renamed can pass from where a search hasn't been to where it has. So each
// directory is watched before it's listed, and this fails if one was renamed meanwhile. It starts
// again if one may have been made, since a folder could have gone there unseen.
fn find_folders(top: cli.File, watcher: unix.Watcher) -> List<Folder> {
  loop {
    var watch_ids = Set<Int>()
    folders = walk(top, path => watch_ids.add(watching.add_before_listing(watcher, path)))
    changes = watching.changes_so_far(watcher, top.text())
    kinds = changes
      .filter(change => change.is_folder and watch_ids.has(change.id))
      .map(change => change.kind)
    if kinds.has(:moved_away) or kinds.has(:moved_here) {
      fail Problem.renamed_meanwhile(top.text())
    }

    // This fails only for a directory that has been deleted, whose watch went with it.
    for watch_id in watch_ids { _ = watching.try_remove(watcher, watch_id) }
    has_lost_events = changes.any(change => change.kind is :events_lost)
    if not kinds.has(:created) and not has_lost_events { return folders }
  }
}

// Returns the mail folders in a tree. Each directory is passed to `enter` before it's listed.
fn walk(top: cli.File, enter: fn(Path) fails io.Error | Problem) -> List<Folder> {
  root = io.Folder.open_to_read(top.path())
  var top_name: Text = top.text()  // A Path would leave out each "/./".
  while top_name.ends_with("/") { _ = top_name.pop() }

  var found = List<Folder>()
  var waiting: List<(Text, Identity)> = [("", identity(root))]
  while waiting.pop() is some((below, its_identity)) {
    path = top.path().inside(below) else top.path()
    entries = {
      enter(path)
      root.list(below)
    } catch io.Error(e) {
      if below.is_empty() or e.reason is not :missing | :not_folder | :link { fail e }
      continue  // It has just been deleted or renamed.
    }

    children = entries.filter(entry => entry.stat.kind is :folder)
    is_found = is_mail_folder(name => children.any(child => child.name == name))
    if is_found {
      name = if below.is_empty() { top_name } else { "{top_name}/{below}" }
      found.push(Folder { path, name, identity: its_identity })
    }

    for child in children {
      if is_found and subfolders.has(child.name) { continue }
      further = if below.is_empty() { child.name } else { "{below}/{child.name}" }
      waiting.push((further, Identity.of(child.stat)))
    }
  }

  if found.is_empty() { fail Problem.no_folders(top.text()) }

  // A mount can show one folder in two places.
  var seen = Set<Identity>(), folders = List<Folder>()
  for folder in found.sorted_by(each => system.raw_name_bytes(each.name)) {
    if not seen.has(folder.identity) { folders.push(folder) }
    seen.add(folder.identity)
  }

  folders
}
