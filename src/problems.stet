// The reasons to refuse a command, apart from the errors of single files.
import system

pub type Problem = not_maildir(folder: Text) | cannot_watch(folder: Text, reason: system.FsError)

pub Problem is Shown {
  fn text(self) -> LogLine {
    match self {
      :not_maildir(folder) => "{folder} isn't a mail folder: it needs cur, new and tmp"
      :cannot_watch(folder, reason) => "can't watch {folder} with inotify: {reason}"
    }
  }
}
