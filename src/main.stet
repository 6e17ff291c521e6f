// The command line.
import cli
import io
import unix
import ./choice { Choice }
import ./commands
import ./delivery
import ./index { Index }
import ./legend { Tag }
import ./locks { FolderLock }
import ./mailbox_commands
import ./maildir { Maildir }
import ./moves
import ./notes { Notes }
import ./operands
import ./retagging { Retagging }
import ./store { Store }
import ./watching

// Tags the messages in Maildir folders, safely beside other mail tools.
type Command =
  | init(folder: cli.File)  // make an empty mail folder
  | deliver(folder: cli.File, Deliver)  // store standard input as a new message, and print its id
  | list(folder: cli.File, messages: List<cli.Setting>, Filter)  // print messages and their tags
  | add(folder: cli.File, tag: Tag, messages: Messages)  // give messages a tag
  | remove(folder: cli.File, tag: Tag, messages: Messages)  // take a tag from messages
  | move(from: cli.File, to: cli.File, messages: Messages)  // move messages, with their tags
  | legend(folder: cli.File)  // print each tag's letter and count
  | tidy(folder: cli.File)  // free unused letters, and favor common tags
  | find(mailbox: cli.File, Find)  // print the chosen messages of every folder
  | retag(mailbox: cli.File, Retag)  // change the chosen messages' tags
  | gather(mailbox: cli.File, to: cli.File, Gather)  // move the chosen messages to one folder

type Messages = List<cli.Setting> where it.size > 0

data Deliver {
  tags: List<Tag>,  // give the message this tag
  quiet: Bool,      // don't print the id
}

data Filter {
  tags: List<Tag>,  // print only the messages that have this tag
}

data Find {
  messages: List<Text>,
  tags: List<Tag>,     // choose only the messages that have this tag
  without: List<Tag>,  // choose only the messages that don't have this tag
  paths: Bool,         // print the path of each of their files instead
}

data Retag {
  messages: List<Text>,
  tags: List<Tag>,     // choose only the messages that have this tag
  without: List<Tag>,  // choose only the messages that don't have this tag
  add: List<Tag>,      // give them this tag
  remove: List<Tag>,   // take this tag from them
}
  where chooses(messages, tags, without), "a MSG, --tag or --without is needed",
    not (add.is_empty() and remove.is_empty()), "--add or --remove is needed",
    not add.any(tag => remove.has(tag)), "a tag can't be both added and removed"

data Gather {
  messages: List<Text>,
  tags: List<Tag>,     // choose only the messages that have this tag
  without: List<Tag>,  // choose only the messages that don't have this tag
} where chooses(messages, tags, without), "a MSG, --tag or --without is needed"

// So that a slip can't change every message.
fn chooses(messages: [Text], tags: [Tag], without: [Tag]) -> Bool {
  not (messages.is_empty() and tags.is_empty() and without.is_empty())
}

Command is cli.Cli
Deliver is cli.Cli { tags as "--tag TAG" }
Filter is cli.Cli { tags as "--tag TAG" }

Find is cli.Cli {
  messages as "MSG", tags as "--tag TAG", without as "--without TAG"
}

Gather is cli.Cli {
  messages as "MSG", tags as "--tag TAG", without as "--without TAG"
}

Retag is cli.Cli {
  messages as "MSG",
  tags as "--tag TAG",
  without as "--without TAG",
  add as "--add TAG",
  remove as "--remove TAG"
}

fn choice_of(messages: [Text], tags: [Tag], without: [Tag]) -> Choice {
  Choice { ids: Set.of(operands.ids_of(messages)), tags, without }
}

// A message is removed only where a claim shows that it has another copy or name.
claim never uses Maildir.remove except [Maildir.rename, moves.copy_and_remove]

// A message appears only when it's whole and the owner's.
claim before Maildir.publish(_, draft_name, _) {
  Maildir.write_draft(draft_name: draft_name) returned _
}

claim never uses Maildir.publish except [delivery.deliver, Maildir.store_copy]

// Only the legend, the side file and notes are ever replaced.
claim never uses io.Folder.rename except [Store.save_legend, Store.save_side, notes.leave]

// Tags reach the legend and the side file only in the stages of a commit.
claim never uses Store.save_legend except [Store.commit]
claim never uses Store.save_side except [Store.commit]
claim never uses Notes.remove except [Store.commit]

// Only its owner locks a folder to change it, except to deliver a message that's been made hers.
claim before FolderLock.of(folder, shared, _) {
  shared or any Maildir.open_own(_) returned own { identical(own, folder) }
}

claim before FolderLock.giving_way(folder, _) {
  any Maildir.receive(receiver) returned _ { identical(receiver, folder) }
}

// A folder is opened for a change only under its own lock. `reopen` checks that each time.
claim before Store.open(lock, folder, _) {
  (any FolderLock.of(locked, shared, _) returned taken {
    identical(taken, lock) and identical(locked, folder) and not shared
  })
    or any FolderLock.reopen(held, _) returned reopened {
      identical(held, lock) and identical(reopened, folder)
    }
}

// An event may never come, so they're read only where there's a time limit.
claim never uses unix.Watch.read except [watching.next_changes]

// Nothing else changes the disk. A new way to do so needs its own claims, and a place in this list.
claim never uses files except [
  files.read,
  io.Folder.lock,
  io.Folder.sync,
  io.File.sync,
  commands.init,
  Maildir.open,
  Maildir.receive,
  Maildir.publish,
  Maildir.discard,
  Maildir.store_copy,
  Maildir.rename_new,
  Maildir.rename,
  Maildir.remove,
  Maildir.begin_move,
  Maildir.finish_move,
  Maildir.settle,
  Store.save_legend,
  Store.save_side,
  notes.leave,
  Notes.remove,
  Index.read_to_fence,
]

fn run(command: Command) {
  // No other tool can hold mail up. A delivery takes locks only for tags, and waits for two at
  // most, for a second each.
  claim if command is :deliver(_, options) {
    io.lock never called
      and io.File.lock never called
      and (not options.tags.is_empty() or io.Folder.lock never called)
  }

  claim before io.Folder.lock(_, wait, _) {
    command is not :deliver(_, _) or wait <= if io.Folder.lock.calls.size < 2 { 1s } else { 0s }
  }

  // Nor does mail hold them up. A delivery has the folder's lock only by giving way to them.
  claim if command is :deliver(_, _) { FolderLock.of never called }

  match command {
    :init(folder) => commands.init(folder.setting())
    :deliver(folder, deliver) => {
      id = delivery.deliver(folder.path(), deliver.tags)
      if not deliver.quiet { announce(id) }
    }
    :list(folder, messages, filter) =>
      commands.list(folder.path(), operands.checked_ids(messages, [folder]), filter.tags)
    :add(folder, tag, messages) =>
      commands.add(folder.path(), tag, operands.checked_ids(messages, [folder]))
    :remove(folder, tag, messages) =>
      commands.remove(folder.path(), tag, operands.checked_ids(messages, [folder]))
    :move(from, to, messages) =>
      commands.move(from.path(), to.path(), operands.checked_ids(messages, [from, to]))
    :legend(folder) => commands.legend(folder.path())
    :tidy(folder) => commands.tidy(folder.path())
    :find(mailbox, find) =>
      mailbox_commands.find(mailbox, choice_of(find.messages, find.tags, find.without), find.paths)
    :retag(mailbox, retag) => mailbox_commands.retag(
      mailbox,
      choice_of(retag.messages, retag.tags, retag.without),
      Retagging { added: retag.add, removed: retag.remove },
    )
    :gather(mailbox, to, gather) => mailbox_commands.gather(
      mailbox,
      to.path(),
      choice_of(gather.messages, gather.tags, gather.without),
    )
  }
}

// The message is stored by now, so this mustn't fail.
fn announce(id: Str) {
  io.write_stdout("{id}\n") catch e {
    Log.line("mailtag: the message was stored as {id}, but that couldn't be printed: {e}")
  }
}

fn main() -> u8 {
  // A filter that saw a failure would deliver the message again. Console.print can't fail, but if
  // its line is lost, the exit code changes.
  claim if delivery.deliver returned _ { result == 0 and Console.print never called }

  command = cli.read<Command>("mailtag") catch e { return cli.report(e) }
  run(command) catch e { return io.report(1, "mailtag: {e}") }
  0
}
