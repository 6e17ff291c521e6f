// The reasons to refuse a command, apart from the system's own errors.

pub type Problem = | not_maildir(folder: Text)

pub Problem is Shown {
  fn text(self) -> LogLine {
    match self {
      :not_maildir(folder) => "{folder} isn't a mail folder: it needs cur, new and tmp"
    }
  }
}
