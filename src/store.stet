// A locked mail folder, and the files that hold its tags.
import io
import json { Json }
import ./index { Index }
import ./legend as legends { Legend, Tag }
import ./maildir { Maildir }
import ./marks { Marks }
import ./problems { Problem }
import ./tagging { Tagging }

const legend_name = "dovecot-keywords"
const side_name = "mailtag-side.json"

// The tags that aren't written as letters.
data SideFile { tags_by_message: Map<Text, List<Tag>> = Map() }
SideFile is Json { is_saved = true }

// Returns the folder's tags as they were at one moment.
pub fn snapshot(path: Path) -> Tagging {
  maildir = Maildir.open(path)
  lock = lock_folder(maildir, shared: true)
  var index = Index.of(maildir)

  // Catching up touches tmp/. A backup doesn't allow that, and there the listing has to do.
  index.catch_up(maildir) catch io.Error { reason: :read_only | :denied, .. } {}
  tagging = tagging_of(index, load_legend(maildir), load_side(maildir))
  _ = take lock  // Closing the watch is slow, and nobody should wait for that.
  tagging
}

// The kernel releases the lock however this process ends, so it's never left stale.
fn lock_folder(maildir: Maildir, shared: Bool) -> io.Lock {
  // A writer holds this while it waits, so that overlapping readers can't keep it out forever.
  _turnstile = maildir.tmp.lock()
  maildir.top.lock(shared: shared)
}

fn tagging_of(index: Index, legend: Legend, side: SideFile) -> Tagging {
  var messages = Map<Text, Marks>()
  for (id, letters) in index.letters() {
    messages[id] = Marks { letters, side: side.tags_by_message.get(id) else [] }
  }

  Tagging { legend, messages }
}

fn load_legend(maildir: Maildir) -> Legend {
  text = maildir.top.read_text(legend_name) catch io.Error { reason: :missing, .. } { "" }
  legends.parse(text) catch e {
    fail Problem.damaged_legend(maildir.top.name_of(legend_name), e.number)
  }
}

fn load_side(maildir: Maildir) -> SideFile {
  saved = maildir.top.read(side_name) catch io.Error { reason: :missing, .. } { return SideFile {} }
  json.decode_saved<SideFile>(saved) catch e {
    fail Problem.damaged_side_file(maildir.top.name_of(side_name), e)
  }
}
