// All of the mail folders in a tree, locked together, so that no message can pass between them.
//
// There may be hundreds. So only their locks stay open, and they're read one at a time.
import cli
import io
import unix
import ./locations { Identity, identity, identity_at }
import ./locks { FolderLock, rank }
import ./maildir { Maildir }
import ./problems { Problem }
import ./reading { View }
import ./search { Folder, find_folders }
import ./store { Store }
import ./watching

pub type Mailbox {
  pub readonly folders: List<Folder>,  // in the order in which they're printed
  locks: Map<Identity, FolderLock>,
  spare_watcher: unix.Watcher? = none,  // Closing one is slow, so the folders take turns with it.
}

// A message may move to a new folder while we wait for the others. So this ends only when a look
// that began with all of its locks held finds just those folders. One that's made later can only
// get messages from outside.
pub fn Mailbox.lock(top: cli.File, shared: Bool) -> Mailbox {
  claim if succeeds {
    last find_folders(_, _) returned found
      and identical(found, result.folders)
      and every folder in found { result.locks.has(folder.identity) }
  }

  var locks = Map<Identity, FolderLock>(), folders = search.glance(top)
  loop {
    // A folder that's found later is out of order, so waiting for it could deadlock (locks.stet).
    wait = if locks.is_empty() { forever } else { 0s }
    unlocked = folders.filter(folder => not locks.has(folder.identity))
    for folder in unlocked.sorted_by(each => rank(each.identity)) {
      lock = try_lock(folder, shared, wait) else {
        locks.clear()
        break
      }

      locks[folder.identity] = lock
    }

    // A user has few inotify instances, so none is kept while we wait.
    watcher = watching.open(top.text())
    folders = find_folders(top, watcher)
    if folders.size == locks.size and folders.all(folder => locks.has(folder.identity)) {
      return Mailbox { folders, locks, spare_watcher: watcher }
    }

    // A rename shows a moment before it's reported, so a folder that has gone gets another look.
    identities = Set.of(folders.map(folder => folder.identity))
    locks.retain((locked, _) => identities.has(locked))
  }
}

// Returns none if the folder stays busy, or has been deleted or replaced since it was found.
fn try_lock(folder: Folder, shared: Bool, wait: Duration) -> FolderLock? {
  {
    maildir = if shared { Maildir.open(folder.path) } else { Maildir.open_own(folder.path) }
    if identity(maildir.top) != folder.identity { return none }
    FolderLock.of(maildir, shared, wait)
  } catch e {
    if e is Problem(:not_maildir(_)) | io.Error(io.Error { reason: :busy | :missing, .. }) {
      return none
    }

    fail e
  }
}

// Returns the folder that a path leads to, however it's spelled.
pub fn Mailbox.folder_at(self, path: Path) -> Folder? {
  found = try identity_at(path)
  @folders.first_where(folder => folder.identity == found)
}

// Lets `look` read a folder. Nothing in the folder is changed.
pub fn Mailbox.read<E>(edit self, folder: Folder, look: fn(edit View) fails E) {
  lock = @locks[folder.identity]
  var view = View.of(lock, lock.reopen(folder.path), @spare_watcher.take())
  look(edit view)
  @spare_watcher = view.into_watcher()
}

// Opens a folder to change it. It's unlocked when it's closed, and can't be opened again. That's
// safe because no lock is taken after one is released, so other commands see all of a change or
// none.
pub fn Mailbox.open(edit self, folder: Folder) -> Store {
  lock = @locks.swap_remove(folder.identity) else panic("a folder is opened just once")
  maildir = lock.reopen(folder.path)
  Store.open(lock, maildir, @spare_watcher.take())
}

pub fn Mailbox.close(edit self, take folder: Store) { @spare_watcher = folder.into_watcher() }

// For a folder that needs no change. An earlier run may have made it, and been killed before it
// synced.
pub fn Mailbox.settle(self, folder: Folder) { @locks[folder.identity].settle(folder.path) }
