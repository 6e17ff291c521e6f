// Where a path leads, however it's spelled.
import io
import system

// What tells one file or directory from every other, whatever its name.
pub data Identity { device: Int, inode: Int }

pub fn Identity.of(stat: system.Stat) -> Identity {
  Identity { device: stat.device, inode: stat.inode }
}

// Of a directory that's open, wherever it is now.
pub fn identity(directory: io.Folder) -> Identity {
  Identity.of(directory.stat() else fail directory.error("", :missing))
}

// Follows links, and returns none if the path leads nowhere.
pub fn identity_at(path: Path) -> Identity? { Identity.of(try io.stat(path)) }

// Returns the absolute path that has no links or dots.
pub fn real_path(path: Path) -> Text {
  match Disk.real_path(path) {
    :ok(real) => real
    :failed(reason) => fail io.error(path, reason)
  }
}
