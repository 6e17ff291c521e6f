// The commands on one or two folders, apart from `deliver`.
import io
import system
import ./legend { Tag }
import ./letters { letter_char, letter_count }
import ./locks { FolderLock }
import ./maildir { Maildir, subfolders }
import ./moves
import ./nesting
import ./output { in_text_order, row }
import ./owners
import ./problems { Problem }
import ./reading
import ./recycling
import ./store { Store }
import ./tagging { Tagging }

// Mail is private, so nobody else may look in a new folder.
pub fn init(folder: system.Setting) {
  claim before io.make_private_folders(_) {
    owners.check_path(path_of(folder)) returned _ and nesting.check_new(folder) returned _
  }

  path = path_of(folder)
  owners.check_path(path)
  nesting.check_new(folder)
  for name in subfolders { io.make_private_folders("{path}/{name}") }
}

// A claim can't write out a Path, but it can call a function that does.
fn path_of(folder: system.Setting) -> Path { "{folder}" }

// Prints a line for each named message, or else for them all, with its id and its tags.
pub fn list(folder: Path, take named: List<Text>, required: [Tag]) {
  tagging = reading.snapshot(folder)
  ids = if named.is_empty() { in_text_order(tagging.messages.keys()) } else { named }
  require_messages(tagging, ids)
  io.with_stdout(
    print => for id in ids {
      tags = tagging.tags_of(id) else panic("every id was found above")
      if required.all(tag => tags.has(tag)) { print(row([id] + tags)) }
    }
  )
}

// Prints a line for each letter and each tag that has none: the letter, its count and its tag.
pub fn legend(folder: Path) {
  tagging = reading.snapshot(folder)
  var output = List<u8>()
  for letter in 0..letter_count {
    (meaning, count) = (tagging.legend[letter], recycling.use_count(tagging, letter))
    if meaning is none and count == 0 { continue }
    name: Str = if meaning is some(tag) { tag } else { "" }
    output.append(row(["{letter_char(letter)}", "{count}", name]))
  }

  counts = recycling.letterless_counts(tagging)
  for tag in recycling.commonest_first(counts) { output.append(row(["-", "{counts[tag]}", tag])) }
  io.write_stdout(output)
}

pub fn add(folder: Path, tag: Tag, ids: [Text]) {
  claim if succeeds { Store.commit returned _ }
  claim before Store.commit(locked, goal) {
    every id: Text, each: Tag {
      goal.has(id, each) == (locked.tagging.has(id, each) or (each == tag and ids.has(id)))
    }
  }

  change(folder, (edit tagging) => {
    require_messages(tagging, ids)
    recycling.add_tags(edit tagging, Map.of(ids, id => (id, [tag])))
  })
}

pub fn remove(folder: Path, tag: Tag, ids: [Text]) {
  claim if succeeds { Store.commit returned _ }
  claim before Store.commit(locked, goal) {
    every id: Text, each: Tag {
      goal.has(id, each) == (locked.tagging.has(id, each) and not (each == tag and ids.has(id)))
    }
  }

  change(folder, (edit tagging) => {
    require_messages(tagging, ids)
    for id in ids { tagging.remove(id, tag) }
  })
}

pub fn move(from: Path, to: Path, ids: [Text]) {
  moves.move(Maildir.open_own(from), Maildir.open_own(to), ids)
}

pub fn tidy(folder: Path) {
  claim if succeeds { Store.commit returned _ }
  claim before Store.commit(locked, goal) {
    every id: Text, tag: Tag { goal.has(id, tag) == locked.tagging.has(id, tag) }
  }

  change(folder, (edit tagging) => recycling.tidy(edit tagging))
}

// The lock is held from the read to the last write, so no other tool's change can be lost.
fn change<E>(folder: Path, plan: fn(edit Tagging) fails E) {
  maildir = Maildir.open_own(folder)
  var locked = Store.open(FolderLock.of(maildir, shared: false), maildir)
  var goal = locked.baseline()
  plan(edit goal)
  locked.commit(goal)
}

fn require_messages(tagging: Tagging, ids: [Text]) {
  for id in ids {
    if not tagging.messages.has(id) { fail Problem.no_such_message(id) }
  }
}
