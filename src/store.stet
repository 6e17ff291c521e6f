// Commits a change to a locked folder's tags.
import io
import json
import unix
import ./index { Index }
import ./legend as legends { Legend, Tag }
import ./letters { union }
import ./locks { FolderLock }
import ./maildir { Maildir }
import ./marks { Marks }
import ./notes { Notes }
import ./owners
import ./problems { Problem }
import ./reading { load_legend, tagging_of }
import ./recycling
import ./rewrite { Rewrite }
import ./side_file { SideFile }
import ./tagging { Tagging }

const private_mode = 0o600  // Tags say who her customers are. An existing file keeps its mode.

// A folder that no other mailtag can read or change until this is dropped.
pub type Store {
  lock: FolderLock,
  pub readonly maildir: Maildir,
  pub index: Index,
  pub readonly tagging: Tagging,  // as it is on the disk
  side: SideFile,                 // which may still mention messages that have left
  notes: Notes,
}

// The Store takes the lock over, which has to be this folder's.
pub fn Store.open(
  take lock: FolderLock,
  take maildir: Maildir,
  take spare: unix.Watcher? = none,
) -> Store {
  require not lock.is_shared

  // Nothing is read before it's durable, or trusted before the listing has caught up.
  claim before Index.of(_, _) { Maildir.settle returned _ }
  claim before load_legend(_) { Maildir.settle returned _ }
  claim before SideFile.load(_) { Maildir.settle returned _ }
  claim before Index.merge_twins(_, _) { Index.catch_up returned _ }
  claim before tagging_of(_, _, _, _) { Index.merge_twins returned _ }

  maildir.settle()
  var index = Index.of(maildir, spare)
  index.catch_up(maildir)
  index.merge_twins(maildir)
  side = SideFile.load(maildir)
  notes = Notes.read(maildir, index)
  tagging = tagging_of(index, load_legend(maildir), side, notes)
  Store { lock, maildir, index, tagging, side, notes }
}

// Unlocks the folder.
pub fn Store.into_watcher(take self) -> unix.Watcher? { (take @index).into_watcher() }

// Returns the tagging that a change starts from, in which the notes' tags have got their letters.
pub fn Store.baseline(self) -> Tagging {
  claim every id: Text, tag: Tag { result.has(id, tag) == @tagging.has(id, tag) }

  var baseline = copy @tagging
  if not @notes.tags.is_empty() { recycling.readmit(edit baseline, @notes.tags.keys()) }
  baseline
}

// Changes the disk to match `goal`, in the stages that rewrite.stet describes. Each is durable
// before the next begins.
pub fn Store.commit(edit self, take goal: Tagging) {
  // The legend changes only after a fresh look has found no file with a reassigned letter.
  claim before Store.save_legend(_, _) { last Store.strip_carriers returned false }

  // The side file gets each message's bridge, then names and the legend change, and then it gets
  // its final contents.
  claim before Store.save_side(store, side) {
    every id, marks in goal.messages {
      side.tags_of(id)
        == if Store.save_side called {
          marks.side
        } else {
          Rewrite.new(store.tagging.legend, goal.legend).bridge(store.marks_of(id), marks)
        }
    }
  }

  claim before Store.save_side(_, _) {
    not Store.save_side called or last Store.write_letters returned false
  }

  // Notes go while the bridges have their tags, once the names are final and durable.
  claim before Notes.remove(_, _, _, _) {
    is_bridged()
      and last Store.write_letters returned false
      and after Store.write_letters(_, _) returned _ { Maildir.sync returned _ }
  }

  claim before Store.save_side(_, _) { not Store.save_side called or Notes.remove returned _ }
  claim before Index.relabel(_, _, _, _) { is_bridged() }
  claim before Store.save_legend(_, legend) { is_bridged() and legend == goal.legend }
  claim if succeeds {
    Store.save_side.calls.size == 2 and identical(@tagging, old goal)
  }

  rewrite = Rewrite.new(@tagging.legend, goal.legend)
  @save_side(SideFile.of(goal, (id, marks) => rewrite.bridge(@marks_of(id), marks)))

  if goal.legend != @tagging.legend {
    while @strip_carriers(rewrite) {}
    @save_legend(goal.legend)
  }

  changed =
    goal.messages.filter((id, marks) => marks.letters != rewrite.kept(@marks_of(id).letters))
  while @write_letters(changed) {}

  @maildir.sync()

  // The bridges have the notes' tags. A note that stayed would bring back one that's being removed.
  @notes.remove(@maildir, edit @index, id => goal.messages.has(id))
  @save_side(SideFile.of(goal, (_, marks) => marks.side))
  @tagging = goal
}

spec fn is_bridged() -> Bool {
  Store.save_side returned _ and Store.save_side.calls.size == 1
}

// A message that's about to move in has no marks yet.
fn Store.marks_of(self, id: Str) -> Marks { @tagging.messages.get(id) else Marks {} }

// Takes the reassigned letters out of file names. Returns false if no name had one.
fn Store.strip_carriers(edit self, rewrite: Rewrite) -> Bool {
  claim if succeeds and not result {
    Index.catch_up returned _
      and every (_, letters) in @index.letters() { rewrite.kept(letters) == letters }
  }

  @index.catch_up(@maildir)
  carriers = @index.letters().filter(((_, letters)) => rewrite.kept(letters) != letters)
  for (id, letters) in carriers {
    // The side file only covers the letters that were there when we looked.
    known = @marks_of(id).letters
    if union(known, letters) != known { fail Problem.unexpected_letters(id) }
    @index.relabel(@maildir, id, carried => rewrite.kept(carried))
  }

  not carriers.is_empty()
}

// Gives these messages' files their letters. Returns false if every name had them already.
fn Store.write_letters(edit self, messages: Map<Text, Marks>) -> Bool {
  claim if succeeds { Index.catch_up returned _ }

  @index.catch_up(@maildir)
  wrong =
    messages.filter((id, marks) => @index.has_file(id, file => file.letters() != marks.letters))
  for id, marks in wrong { @index.relabel(@maildir, id, _ => marks.letters) }
  not wrong.is_empty()
}

fn Store.save_legend(self, legend: Legend) {
  claim before save(_, _, _) { Maildir.sync returned _ }
  claim if succeeds { save(_, legends.file_name) returned _ }

  @maildir.sync()  // Otherwise a power cut could bring back a name that has an old letter.
  save(@maildir, legends.file_name, legends.format(legend))
}

fn Store.save_side(edit self, take side: SideFile) {
  claim before save(_, name, _) { name == side_file.file_name }
  claim if succeeds and old side != old @side { save returned _ }

  if side == @side { return }
  save(@maildir, side_file.file_name, json.encode(side))
  @side = side
}

// When root delivers, a file that was left as root's would shut the folder's owner out.
fn save(maildir: Maildir, name: Str, contents: [u8]) {
  claim before io.Folder.save(_, saved, _, _, is_durable) {
    saved == name and is_durable and owners.is_callers_own returned true
  }

  claim before Maildir.save_for_owner(_, saved, _) { saved == name }
  claim if succeeds {
    io.Folder.save returned _ or Maildir.save_for_owner returned _
  }

  if owners.is_callers_own(maildir.top) {
    maildir.top.save(name, contents, mode: private_mode)
  } else {
    maildir.save_for_owner(name, contents)
  }
}
