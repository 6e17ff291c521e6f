// The locks on mail folders, and why no mix of commands deadlocks or keeps one of them out.
//
// A folder has two locks. The one on its top directory guards its tags: readers share it, and a
// change has it alone. The one on new/ is its turnstile.
//
// Nothing starves. Linux doesn't give locks in turn, so overlapping readers or a stream of
// deliveries could keep a command out forever. So a command holds the turnstile while it waits for
// the folder, and those that come later wait behind it. A delivery only passes through the
// turnstile, and gives the folder up if a command is there.
//
// Nothing deadlocks, because no wait can close a cycle:
// - A command waits for folders only in order of `rank`. That covers the two of a move, and those
//   of a mailbox. If a mailbox's folder turns up later, out of order, it's tried with no wait, and
//   if it's busy, the command lets go of everything and starts again.
// - A turnstile is held only while waiting for its own folder, so it has that folder's rank.
// - A delivery locks just one folder, and its waits have a time limit.
import io
import ./locations { Identity, identity }
import ./maildir { Maildir }
import ./nesting

// A folder's place in the order of locks. It's the same in every process.
pub fn rank(folder: Identity) -> (Int, Int) { (folder.device, folder.inode) }

// The lock on a mail folder. It lasts until this is dropped, whether or not the folder's Maildir is
// kept. The kernel releases it however this process ends, so it's never left stale.
pub type FolderLock { lock: io.Lock, pub readonly is_shared: Bool, folder: Identity }

// Locks a folder for any command but a delivery. Fails with :busy if the wait runs out.
pub fn FolderLock.of(maildir: Maildir, shared: Bool, wait: Duration = forever) -> FolderLock {
  claim if succeeds {
    result.is_shared == shared
      and last io.Folder.lock(folder, _, is_shared) returned _
      and identical(folder, maildir.top)
      and is_shared == shared
  }

  // If new/ were a mail folder, the turnstile would be that folder's own lock. That has another
  // rank, so waiting for it here could deadlock.
  nesting.check_existing(maildir)
  turn = turnstile(maildir).lock(wait)
  lock = maildir.top.lock(wait, shared)
  _ = take turn
  FolderLock { lock, is_shared: shared, folder: identity(maildir.top) }
}

// Locks a folder for a delivery. Fails with :busy rather than go ahead of a command that's waiting.
pub fn FolderLock.giving_way(maildir: Maildir, wait: Duration) -> FolderLock {
  claim if succeeds {
    not result.is_shared
      and (any io.Folder.lock(folder, _, is_shared) returned _ {
        identical(folder, maildir.top) and not is_shared
      })
      and last io.Folder.lock(passed, _, _) returned _
      and identical(passed, turnstile(maildir))
  }

  pass_turnstile(maildir, wait)
  lock = maildir.top.lock(wait)
  pass_turnstile(maildir, 0s)  // A command may have come meanwhile.
  FolderLock { lock, is_shared: false, folder: identity(maildir.top) }
}

// Makes durable what an earlier holder of the lock left unsynced.
pub fn FolderLock.settle(self, path: Path) {
  require not @is_shared

  @reopen(path).settle()
}

// Opens the locked folder again. Fails if the path now leads to another.
pub fn FolderLock.reopen(self, path: Path) -> Maildir {
  maildir = Maildir.open(path)
  if identity(maildir.top) != @folder { fail maildir.top.error("", :changed) }
  maildir
}

fn turnstile(maildir: Maildir) -> read io.Folder { maildir.folder(:new) }

// Fails with :busy if a command has the turnstile for all that time.
fn pass_turnstile(maildir: Maildir, wait: Duration) {
  turn = turnstile(maildir).lock(wait, shared: true)
  _ = take turn
}
