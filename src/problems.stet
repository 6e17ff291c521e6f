// The reasons to refuse a command, apart from the errors of single files.
import json
import system

pub type Problem =
  | not_maildir(folder: Text)
  | no_folders(mailbox: Text)
  | not_in_mailbox(folder: Text, mailbox: Text)
  | renamed_meanwhile(mailbox: Text)
  | another_users(folder: Text)
  | cannot_give(folder: Text, reason: system.FsError)
  | cannot_watch(folder: Text, reason: system.FsError)
  | damaged_legend(file: Text, line_number: Int)
  | damaged_json(file: Text, reason: json.Error)  // the side file or a note
  | nested_folder(directory: Text)
  | no_such_message(id: Text)
  | foreign_path(path: Text, folders: Text)
  | same_folder
  | id_is_taken(id: Text)
  | symbolic_link(id: Text)
  | unknown_letter(id: Text, letter: Char)
  | unexpected_letters(id: Text)

pub Problem is Shown {
  fn text(self) -> LogLine {
    match self {
      :not_maildir(folder) => "{folder} isn't a mail folder: it needs cur, new and tmp"
      :no_folders(mailbox) => "{mailbox} has no mail folder"
      :not_in_mailbox(folder, mailbox) => "{folder} isn't one of the folders of {mailbox}"
      :renamed_meanwhile(mailbox) => "a directory in {mailbox} was just renamed, so try again"
      :another_users(folder) => "{folder} belongs to another user"
      :cannot_give(folder, reason) => "can't give the message to the owner of {folder}: {reason}"
      :cannot_watch(folder, reason) => "can't watch {folder} with inotify: {reason}"
      :damaged_legend(file, line_number) => "{file} is damaged at line {line_number}"
      :damaged_json(file, reason) => "{file} is damaged: {reason}"
      :nested_folder(directory) =>
        "{directory} can't be both a mail folder and another's new or cur"
      :no_such_message(id) => "no such message: {id}"
      :foreign_path(path, folders) => "{path} isn't a message of {folders}"
      :same_folder => "a move needs two different folders"
      :id_is_taken(id) => "a different message is already called {id}"
      :symbolic_link(id) => "{id} is a symbolic link, so it can't be moved"
      :unknown_letter(id, letter) => "{id} has the letter {letter}, which isn't in its legend"
      :unexpected_letters(id) => "another program changed the letters of {id}, so try again"
    }
  }
}
