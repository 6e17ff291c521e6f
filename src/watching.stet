// Watches on directories, by inotify. A failure names the folder that they're for.
import tasks
import unix
import ./problems { Problem }

pub fn open(folder: Str) -> unix.Watcher {
  match Watch.open() {
    :ok(watcher) => watcher
    :failed(reason) => fail Problem.cannot_watch(folder, reason)
  }
}

// Returns the next changes, or none if there are none and none comes in time. The list is empty if
// the time ran out before it had looked.
pub fn next_changes(watcher: unix.Watcher, folder: Str, wait: Duration) -> List<unix.Change>? {
  match tasks.limit_waits(wait, () => Watch.read(watcher)) {
    :ok(changes) => changes
    :timed_out => none
    :canceled if not tasks.is_canceled() => List<unix.Change>()
    :failed(reason) => fail Problem.cannot_watch(folder, reason)
    :canceled | :malformed => fail NoAnswer {}
  }
}

// Returns the changes that have been reported so far, and any that come before there's a pause.
pub fn changes_so_far(watcher: unix.Watcher, folder: Str) -> List<unix.Change> {
  var changes = List<unix.Change>()
  while next_changes(watcher, folder, 1ms) is some(more) { changes.extend(more) }
  changes
}
