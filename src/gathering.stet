// Moves messages from many folders of a mailbox to one, as if one move had brought them all.
import ./choice { Listing, listing_of }
import ./legend { Tag }
import ./mailbox { Mailbox }
import ./maildir { Maildir }
import ./moves
import ./namesakes { Namesakes, needs_comparing }
import ./problems { Problem }
import ./recycling { adds }
import ./search { Folder }
import ./store { Store }

// A folder other than the target, and the messages that are to leave it.
pub data Source { folder: Folder, leaving: Listing }

// Adds the messages to `moved`, with their new tags, as each source is finished.
pub fn gather(take mailbox: Mailbox, to: Folder, sources: [Source], edit moved: Listing) {
  // Nothing is written until every source has been checked.
  claim before Mailbox.open(_, _) { check returned _ }
  claim before Mailbox.settle(_, _) { check returned _ }

  check(edit mailbox, to, sources)
  var target = mailbox.open(to)
  admit(edit target, sources)
  for source in sources {
    if source.leaving.is_empty() {
      mailbox.settle(source.folder)
      continue
    }

    var store = mailbox.open(source.folder)
    ids = source.leaving.keys()
    send(edit store, edit target, ids)
    mailbox.close(store)

    // A reader may have deleted some before they could move.
    arrived = ids.filter(id => target.index.has_message(id))
    for id, tags in listing_of(target.tagging, arrived) { moved[id] = tags }
  }
}

// Makes the refusals of a move, for all of the sources together.
fn check(edit mailbox: Mailbox, to: Folder, sources: [Source]) {
  claim if succeeds {
    every source in sources {
      every id, _ in source.leaving { moves.check_movable(id: id) returned _ }
    }
  }

  var copies = Map<Text, Int>(), namesakes = Namesakes.new()
  for source in sources {
    for id, _ in source.leaving { copies.increment(id) }
  }

  mailbox.read(
    to,
    (edit view) => for id, _ in view.tagging.messages {
      if copies.has(id) {
        copies.increment(id)
        namesakes.compare(edit view.index, view.maildir, id)
      }
    },
  )

  target = Maildir.open(to.path)
  for source in sources {
    if source.leaving.is_empty() { continue }
    mailbox.read(source.folder, (edit view) => {
      moves.check_apart(view.maildir, target)
      for id, _ in source.leaving {
        moves.check_movable(edit view.index, view.maildir, view.tagging, id)
        if needs_comparing(view.index, id, is_in_another_folder: copies[id] > 1) {
          namesakes.compare(edit view.index, view.maildir, id)
        }
      }
    })
  }
}

// Records the tags of all that's coming, so that they compete for letters together.
fn admit(edit target: Store, sources: [Source]) {
  // A message gets the tags of each of its copies and no others, and the rest keep theirs.
  claim before Store.commit(locked, goal) {
    every id: Text, tag: Tag {
      goal.has(id, tag) == (locked.tagging.has(id, tag) or brings(sources, id, tag))
    }
  }

  var goal = target.baseline()
  recycling.add_tags(edit goal, arrivals(sources))
  target.commit(goal)
}

spec fn brings(sources: [Source], id: Text, tag: Tag) -> Bool {
  any source in sources { adds(source.leaving, id, tag) }
}

fn arrivals(sources: [Source]) -> Listing {
  claim every id: Text, tag: Tag { adds(result, id, tag) == brings(sources, id, tag) }

  var all = Map<Text, List<Tag>>()
  for at, source in sources {
    invariant every id: Text, tag: Tag { adds(all, id, tag) == brings(sources[..at], id, tag) }

    for message, tags in source.leaving {
      invariant every id: Text, tag: Tag {
        adds(all, id, tag)
          == (brings(sources[..at], id, tag)
            or (not _rest.has(id) and adds(source.leaving, id, tag)))
      }

      all.get_or_insert(message, []).extend(tags)
    }
  }

  all
}

fn send(edit source: Store, edit target: Store, ids: [Text]) {
  // A message leaves only if the target has a record of all of its tags.
  claim before moves.hand_over(leaving, arriving, sent) {
    every id in sent, tag: Tag {
      if leaving.tagging.has(id, tag) { arriving.tagging.has(id, tag) }
    }
  }

  // The source has been read again since it was chosen from, and a backup may have added a file.
  for id in ids {
    tags = source.tagging.tags_of(id) else continue
    recorded = target.tagging.tags_of(id) else panic("every arrival was admitted")
    if not tags.all(tag => recorded.has(tag)) { fail Problem.unexpected_letters(id) }
  }

  moves.hand_over(edit source, edit target, ids)
}
