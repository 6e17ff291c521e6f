// Watches on directories, by inotify. A failure names the folder that they're for.
import io
import tasks
import unix
import ./problems { Problem }

// How long a silence means that nothing more is coming. A rename shows in a listing a moment before
// it's reported, and with no wait at all, the time could run out before every look.
const quiet_period = 1ms

pub fn open(folder: Str) -> unix.Watcher {
  match Watch.open() {
    :ok(watcher) => watcher
    :failed(reason) => fail Problem.cannot_watch(folder, reason)
  }
}

// Returns the watch's id, which its changes will have.
pub fn add(watcher: unix.Watcher, folder: Str, directory: Path) -> Int {
  match Watch.add(watcher, directory) {
    :ok(watch_id) => watch_id
    :failed(reason) => fail Problem.cannot_watch(folder, reason)
  }
}

// Like `add`, but if it's the directory that's at fault, this fails as listing it would.
pub fn add_before_listing(watcher: unix.Watcher, directory: Path) -> Int {
  add(watcher, "{directory}", directory) catch e {
    if e is :cannot_watch(_, reason) and reason is :missing | :not_folder | :link | :denied {
      fail io.error(directory, reason)
    }

    fail e
  }
}

pub fn remove(watcher: unix.Watcher, folder: Str, watch_id: Int) {
  if Watch.remove(watcher, watch_id) is :failed(reason) {
    fail Problem.cannot_watch(folder, reason)
  }
}

// Returns false if that fails, as it does once the directory has been deleted.
pub fn try_remove(watcher: unix.Watcher, watch_id: Int) -> Bool {
  Watch.remove(watcher, watch_id) is not :failed(_)
}

// Returns the next changes, or none if there are none and none comes in time. The list is empty if
// the time ran out before it had looked.
pub fn next_changes(watcher: unix.Watcher, folder: Str, wait: Duration) -> List<unix.Change>? {
  match tasks.limit_waits(wait, () => Watch.read(watcher)) {
    :ok(changes) => changes
    :timed_out => none
    :canceled if not tasks.is_canceled() => List<unix.Change>()
    :failed(reason) => fail Problem.cannot_watch(folder, reason)
    :canceled | :malformed => fail NoAnswer {}
  }
}

// Returns the changes that have been reported so far, and any that come before a quiet period. So a
// watched file that's written nonstop holds this up.
pub fn changes_so_far(watcher: unix.Watcher, folder: Str) -> List<unix.Change> {
  var changes = List<unix.Change>()
  while next_changes(watcher, folder, quiet_period) is some(more) { changes.extend(more) }
  changes
}
