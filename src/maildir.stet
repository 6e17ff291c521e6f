// A mail folder's layout, and the two jobs that need no lock: making a folder and delivering to it.
import codec
import io
import ./problems { Problem }

const subfolders: List<Text> = ["tmp", "new", "cur"]

// Mail is private, so nobody else may look in a new folder.
pub fn create(path: Path) {
  for name in subfolders { io.make_private_folders("{path}/{name}") }
}

pub fn open(path: Path) -> io.Folder {
  top = io.Folder.open_to_edit(path)
  if not subfolders.all(name => top.stat(name)?.kind == :folder) {
    fail Problem.not_maildir(top.name)
  }

  top
}

// Stores standard input as a new message, and returns its id. The message has no letters, so it
// doesn't depend on the legend, and needn't wait for a tool that's changing it.
pub fn deliver(path: Path) -> Text {
  top = open(path)
  id = "{Clock.now().seconds()}.R{codec.hex(Random.bytes(12))}.mailtag"
  draft = "tmp/{id}"
  file = top.create_new(draft, replacing: none, mode: 0o600)
  {
    while io.read_stdin_chunk() is some(chunk) { file.add(chunk) }
    file.close()
    top.rename_new(draft, "new/{id}")
  } catch e {
    top.remove(draft, durable: false) catch _ {}  // The first failure is the one to report.
    fail e
  }

  id
}
