// Watches on directories, by inotify. A failure names the folder that they're for.
import tasks
import unix
import ./problems { Problem }

pub fn open(folder: Str) -> unix.Watcher {
  match Watch.open() {
    :ok(watcher) => watcher
    :failed(reason) => fail Problem.cannot_watch(folder, reason)
  }
}

// Returns the changes that have been reported so far, and any that come before there's a pause.
pub fn changes_so_far(watcher: unix.Watcher, folder: Str) -> List<unix.Change> {
  var changes = List<unix.Change>()
  loop {
    match tasks.limit_waits(1ms, () => Watch.read(watcher)) {
      :ok(more) => changes.append(more)
      :timed_out => return changes
      :canceled if not tasks.is_canceled() => {}  // The time ran out before it had looked.
      :failed(reason) => fail Problem.cannot_watch(folder, reason)
      :canceled | :malformed => fail NoAnswer {}
    }
  }
}
