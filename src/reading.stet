// Reads a locked folder's tags, from its file names, its legend, its side file and its notes.
import io
import unix
import ./index { Index }
import ./legend as legends { Legend }
import ./locks { FolderLock }
import ./maildir { Maildir }
import ./marks { Marks }
import ./notes { Notes }
import ./problems { Problem }
import ./side_file { SideFile }
import ./tagging { Tagging }

// A locked folder that has been read, and not changed.
pub type View { pub readonly maildir: Maildir, pub index: Index, pub readonly tagging: Tagging }

// The lock has to be this folder's, and may be shared.
pub fn View.of(_lock: FolderLock, take maildir: Maildir, take spare: unix.Watcher? = none) -> View {
  claim before tagging_of(_, _, _, _) { Index.catch_up called }

  var index = Index.of(maildir, spare)
  index.try_to_catch_up(maildir)
  tagging =
    tagging_of(index, load_legend(maildir), SideFile.load(maildir), Notes.read(maildir, index))
  View { maildir, index, tagging }
}

pub fn View.into_watcher(take self) -> unix.Watcher? { (take @index).into_watcher() }

// Returns the folder's tags as they were at one moment.
pub fn snapshot(folder: Path) -> Tagging {
  claim before View.of(_, _, _) { FolderLock.of returned _ }

  maildir = Maildir.open(folder)
  lock = FolderLock.of(maildir, shared: true)
  View { tagging, index: _watching, .. } = View.of(lock, maildir)
  _ = take lock  // Closing the watch is slow, and nobody should wait for that.
  tagging
}

pub fn tagging_of(index: Index, legend: Legend, side: SideFile, notes: Notes) -> Tagging {
  // A message has all of the tags in its note.
  claim every id, tags in notes.tags {
    every tag in tags { result.has(id, tag) }
  }

  by_id = side.joined()
  var messages = Map<Text, Marks>()
  for (id, letters) in index.letters() { messages[id] = Marks { letters, side: by_id.tags_of(id) } }
  for id, tags in notes.tags {
    invariant every done, its_tags in notes.tags {
      _rest.has(done)
        or every tag in its_tags { messages.get(done) is some(marks) and marks.side.has(tag) }
    }

    edit side_tags = messages[id].side
    side_tags.append(tags.filter(tag => not side_tags.has(tag)))
  }

  Tagging { legend, messages }
}

pub fn load_legend(maildir: Maildir) -> Legend {
  text = maildir.top.read_text(legends.file_name) catch io.Error { reason: :missing, .. } { "" }
  legends.parse(text) catch e {
    fail Problem.damaged_legend(maildir.top.name_of(legends.file_name), e.number)
  }
}
