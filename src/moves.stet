// Moves messages between folders, and translates their letters.
//
// Both folders are locked throughout. The target's legend and side file are made ready first, and
// then one rename both moves a message and gives it the target's letters. Between disks it's
// copied instead, and removed once the copy is durable.
import io
import ./copies { is_safe_copy }
import ./index { Index }
import ./legend { Tag }
import ./letters { letter_char }
import ./locations { identity }
import ./locks { FolderLock, rank }
import ./maildir { Maildir }
import ./names { FileName, Place }
import ./namesakes { Namesakes, needs_comparing }
import ./problems { Problem }
import ./recycling
import ./store { Store }
import ./tagging { Tagging }

pub fn move(take from: Maildir, take to: Maildir, ids: [Text]) {
  // In both folders, a message that wasn't named keeps exactly its tags.
  claim before Store.commit(folder, goal) {
    every id: Text, tag: Tag {
      ids.has(id) or goal.has(id, tag) == folder.tagging.has(id, tag)
    }
  }

  // A message leaves only once the target has a record of its tags, and of no others but those of a
  // copy that was there already.
  claim before transfer(leaving, arriving, id) {
    ids.has(id) and any with_arrivals(_, earlier, _) returned _ {
      every tag: Tag {
        arriving.tagging.has(id, tag) == (leaving.tagging.has(id, tag) or earlier.has(id, tag))
      }
    }
  }

  // Neither folder's tags are written until every message has been checked.
  claim before Store.commit(_, _) {
    every id in ids { check(id: id) returned _ }
  }

  claim before Store.commit(_, _) { not Store.commit called or Maildir.finish_move returned _ }

  var (source, target) = lock_both(from, to)
  for id in ids { check(edit source, edit target, id) }

  target.commit(with_arrivals(source.tagging, target.baseline(), ids))
  hand_over(edit source, edit target, ids)
}

// Moves messages whose tags the target has recorded.
pub fn hand_over(edit source: Store, edit target: Store, ids: [Text]) {
  // A message that wasn't named keeps exactly its tags.
  claim before Store.commit(folder, goal) {
    every id: Text, tag: Tag {
      ids.has(id) or goal.has(id, tag) == folder.tagging.has(id, tag)
    }
  }

  // The source is marked before a message leaves, and forgets its tags only once that's durable.
  claim before transfer(_, _, _) {
    Maildir.begin_move returned _ and not Maildir.finish_move called
  }

  claim before Maildir.finish_move(_, _) { last has_any returned false }
  claim before Store.commit(_, _) { Maildir.finish_move returned _ }

  var remaining = source.baseline()
  for id in ids { remaining.messages.swap_remove(id) }

  departing = ids.filter(id => source.tagging.messages.has(id))
  source.maildir.begin_move()
  while has_any(edit source, departing) {
    for id in departing { transfer(edit source, edit target, id) }
  }

  // The messages have to be safe in the target before the source forgets them.
  source.maildir.finish_move(target.maildir)
  source.commit(remaining)
}

// Locks them in order of rank, so that opposite moves can't deadlock.
fn lock_both(take from: Maildir, take to: Maildir) -> (Store, Store) {
  check_apart(from, to)
  if rank(identity(from.top)) < rank(identity(to.top)) {
    source = Store.open(FolderLock.of(from, shared: false), from)
    (source, Store.open(FolderLock.of(to, shared: false), to))
  } else {
    target = Store.open(FolderLock.of(to, shared: false), to)
    (Store.open(FolderLock.of(from, shared: false), from), target)
  }
}

pub fn check_apart(from: Maildir, to: Maildir) {
  if Place.all.any(place => identity(from.folder(place)) == identity(to.folder(place))) {
    fail Problem.same_folder
  }
}

// An interrupted move can be run again, so a message may be in the target already, or in both.
fn check(edit source: Store, edit target: Store, id: Text) {
  claim if succeeds {
    last Index.has_link(_, folder, checked) returned false
      and identical(folder, old source.maildir)
      and checked == id
  }

  check_movable(edit source.index, source.maildir, source.tagging, id)
  is_in_target = target.tagging.messages.has(id)
  if not source.tagging.messages.has(id) {
    if is_in_target { return }
    fail Problem.no_such_message(id)
  }

  if needs_comparing(source.index, id, is_in_another_folder: is_in_target) {
    var namesakes = Namesakes.new()
    namesakes.compare(edit source.index, source.maildir, id)
    namesakes.compare(edit target.index, target.maildir, id)
  }
}

pub fn check_movable(edit index: Index, maildir: Maildir, tagging: Tagging, id: Text) {
  // From another folder, a link may lead nowhere.
  if index.has_link(maildir, id) { fail Problem.symbolic_link(id) }

  if tagging.messages.get(id)?.stray_letter(tagging.legend) is some(letter) {
    fail Problem.unknown_letter(id, letter_char(letter))
  }
}

// Returns the target's tagging as it will be once these messages have arrived.
fn with_arrivals(source: Tagging, take target: Tagging, ids: [Text]) -> Tagging {
  // A message brings all of its tags and no others, and those that were there keep theirs.
  claim every id: Text, tag: Tag {
    result.has(id, tag) == ((old target).has(id, tag) or (ids.has(id) and source.has(id, tag)))
  }

  var arrivals = Map<Text, List<Tag>>()
  for at, message in ids {
    invariant every id: Text, tag: Tag {
      recycling.adds(arrivals, id, tag) == (ids[..at].has(id) and source.has(id, tag))
    }

    if source.tags_of(message) is some(tags) { arrivals[message] = tags }
  }

  recycling.add_tags(edit target, arrivals)
  target
}

// Whether a fresh look finds a file of any of these messages.
fn has_any(edit folder: Store, ids: [Text]) -> Bool {
  claim if succeeds { Index.catch_up returned _ }

  folder.index.catch_up(folder.maildir)
  ids.any(id => folder.index.has_message(id))
}

// Moves a message's files, wherever a reader renames them to meanwhile.
fn transfer(edit source: Store, edit target: Store, id: Text) {
  letters = target.tagging.messages[id].letters
  while source.index.take_file(id, _ => true) is some(name) {
    translated = target.index.clear_of_directories(name.with_letters(letters))
    if not try_rename(source.maildir, name, edit target, translated) {
      copy_and_remove(source.maildir, name, edit target, translated)
      source.index.catch_up(source.maildir)
    }
  }
}

// Returns false if the name is gone, the target is on another disk, or it has the message already.
fn try_rename(source: Maildir, name: FileName, edit target: Store, translated: FileName) -> Bool {
  if target.index.open(target.maildir, name.id()) is not none { return false }
  renamed = source.rename(name, target.maildir, translated) catch e {
    if e.reason is :cross_device { return false }
    fail e
  }

  if renamed { target.index.add(translated) }
  renamed
}

// Does nothing if the name is gone.
fn copy_and_remove(source: Maildir, name: FileName, edit target: Store, translated: FileName) {
  // The original goes only once the target has a copy with its flags, and then has been synced.
  claim before Maildir.remove(folder, removed, _) {
    identical(folder, source) and removed == name and Maildir.sync returned _
  }

  claim before Maildir.sync(synced) {
    identical(synced, old target.maildir)
      and ((has_copy returned true and Index.merge_flags(other: name) returned _)
        or Maildir.store_copy returned _)
  }

  original = source.open_file(name) else return
  if has_copy(edit target, name.id(), original) {
    target.index.merge_flags(target.maildir, name)
  } else {
    target.maildir.store_copy(original, translated)
    target.index.add(translated)
  }

  target.maildir.sync()
  source.remove(name, original.stat())
}

// Whether the folder has this message already. Fails if it has a different one with the same id.
fn has_copy(edit folder: Store, id: Str, original: io.File) -> Bool {
  claim if succeeds and result {
    last is_safe_copy(compared, _) returned true and identical(compared, original)
  }

  other = folder.index.open(folder.maildir, id) else return false
  if not is_safe_copy(original, other) { fail Problem.id_is_taken(id) }
  true
}
