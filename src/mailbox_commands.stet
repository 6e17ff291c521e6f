// The commands on a whole mailbox. They print only once they've let go of its locks, so that a
// program that reads their output slowly, or runs mailtag for each line, holds nobody up.
import cli
import io
import ./choice { Choice, Listing }
import ./gathering { Source }
import ./legend { Tag }
import ./locations { Identity }
import ./mailbox { Mailbox }
import ./output { in_byte_order, row }
import ./problems { Problem }
import ./reading { View }
import ./retagging { Retagging }
import ./search { Folder }

pub fn find(top: cli.File, choice: Choice, prints_paths: Bool) {
  var mailbox = Mailbox.lock(top, shared: true), output = List<u8>()
  survey(edit mailbox, choice, (folder, edit view, chosen) => {
    output.append(
      if prints_paths { paths(folder, edit view, chosen) } else { lines(folder, chosen) }
    )
  })

  _ = take mailbox
  io.write_stdout(output)
}

pub fn retag(top: cli.File, choice: Choice, retagging: Retagging) {
  // Nothing is written until every folder has been read, and every named message found.
  claim before Mailbox.open(_, _) { survey returned _ }
  claim before Mailbox.settle(_, _) { survey returned _ }

  var output = List<u8>()
  {
    var mailbox = Mailbox.lock(top, shared: false), altered = Set<Identity>()
    survey(edit mailbox, choice, (folder, edit _, chosen) => {
      if chosen.any((_, tags) => retagging.alters(tags)) { altered.add(folder.identity) }
    })

    for folder in copy mailbox.folders {
      if altered.has(folder.identity) {
        var store = mailbox.open(folder)
        output.append(lines(folder, retagging.apply(edit store, choice)))
        mailbox.close(store)
      } else {
        mailbox.settle(folder)
      }
    }
  } catch e {
    io.write_stdout(output)  // A second run won't print these.
    fail e
  }

  io.write_stdout(output)
}

pub fn gather(top: cli.File, to: Path, choice: Choice) {
  claim before gathering.gather(_, _, _, _) { survey returned _ }

  var mailbox = Mailbox.lock(top, shared: false), sources = List<Source>()
  target = mailbox.folder_at(to) else fail Problem.not_in_mailbox("{to}", top.text())
  survey(edit mailbox, choice, (folder, edit _, leaving) => {
    if folder.identity != target.identity { sources.push(Source { folder, leaving }) }
  })

  var moved = Map<Text, List<Tag>>()
  gathering.gather(mailbox, target, sources, edit moved) catch e {
    io.write_stdout(lines(target, moved))  // A second run won't print these.
    fail e
  }

  io.write_stdout(lines(target, moved))
}

// Passes each folder's chosen messages to `visit`. Then fails if one that was named is in no
// folder.
fn survey<E>(edit mailbox: Mailbox, choice: Choice, visit: fn(Folder, edit View, Listing) fails E) {
  var found = Set<Text>()
  for folder in copy mailbox.folders {
    mailbox.read(folder, (edit view) => {
      found.extend(view.tagging.messages.keys().filter(id => choice.ids.has(id)))
      visit(folder, edit view, choice.apply(view.tagging))
    })
  }

  for id in choice.ids {
    if not found.has(id) { fail Problem.no_such_message(id) }
  }
}

fn lines(folder: Folder, messages: Listing) -> List<u8> {
  in_byte_order(messages.keys()).flat_map(id => row([folder.name, id] + messages[id]))
}

fn paths(folder: Folder, edit view: View, messages: Listing) -> List<u8> {
  var output = List<u8>()
  for id in in_byte_order(messages.keys()) {
    files = view.index.current_files(view.maildir, id).map(file => "{folder.name}/{file.path()}")
    for path in in_byte_order(files) { output.append(row([path])) }
  }

  output
}
