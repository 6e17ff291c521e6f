// A mail folder's layout, and the operations on its files that know nothing of tags.
import codec
import file_details
import io
import system
import unix
import ./copies { is_safe_copy }
import ./locations { identity, identity_at }
import ./names { FileName, Place }
import ./owners
import ./problems { Problem }

pub type Maildir {
  pub readonly path: Path,
  pub readonly top: io.Folder,
  pub readonly tmp: io.Folder,
  new: io.Folder,
  cur: io.Folder,
}

pub const subfolders: List<Text> = ["tmp", "new", "cur"]
const pending_move_marker = "mailtag-moving"
const copy_draft = "mailtag-copy"
const owner_may_read = 0o400

// A mail folder is a directory that has all of the `subfolders`. A link to one doesn't count.
pub fn is_mail_folder<E>(has_subfolder: fn(Str) -> Bool fails E) -> Bool {
  subfolders.all(name => has_subfolder(name))
}

pub fn is_open_mail_folder(directory: io.Folder) -> Bool {
  is_mail_folder(name => directory.stat(name)?.kind == :folder)
}

pub fn Maildir.open(path: Path) -> Maildir {
  top = io.Folder.open_to_edit(path)
  if not is_open_mail_folder(top) { fail Problem.not_maildir(top.name) }

  (tmp, new, cur) = (top.subfolder("tmp"), top.subfolder("new"), top.subfolder("cur"))
  Maildir { path, top, tmp, new, cur }
}

// Opens a folder that's to be changed, which only its owner may do.
pub fn Maildir.open_own(path: Path) -> Maildir {
  claim if succeeds {
    any owners.check_folder(checked) returned _ { identical(checked, result.top) }
  }

  owners.check_path(path)  // Opening another user's folder may fail with a vaguer error.
  maildir = Maildir.open(path)
  owners.check_folder(maildir.top)
  maildir
}

pub fn Maildir.folder(self, place: Place) -> read io.Folder {
  match place {
    :new => @new
    :cur => @cur
  }
}

pub fn Maildir.is_at_its_path(self) -> Bool { identity_at(@path) == identity(@top) }

// A name in new/ or cur/.
pub data Entry { name: FileName, is_directory: Bool }

// Returns what's in new/ or cur/, sorted by name. Most disks give the kinds along with the names,
// which is several times faster than looking each one up.
pub fn Maildir.entries(self, place: Place) -> List<Entry> {
  folder = @folder(place)
  listed = match FileInfo.read_folder(folder.handle) {
    :ok(listed) => listed
    :failed(reason) => fail folder.error("", reason)
  }

  var entries = List<Entry>()
  for entry in listed {
    name = FileName { place, name: entry.text() }
    kind = if entry.kind is :unknown { @stat(name)?.kind else continue } else { entry.kind }
    entries.push(Entry { name, is_directory: kind is :folder })
  }

  entries.sort_by(entry => entry.name.name[..])
  entries
}

// Returns none if no file has that name.
pub fn Maildir.open_file(self, file: FileName) -> io.File? {
  @folder(file.place).open(file.name) catch io.Error { reason: :missing, .. } { return none }
}

// Returns none if no file has that name. It doesn't follow a link.
pub fn Maildir.stat(self, file: FileName) -> system.Stat? { @folder(file.place).stat(file.name) }

// Whether the file is a symbolic link that would lead elsewhere from the other of new/ and cur/.
pub fn Maildir.is_tied_to_place(self, file: FileName) -> Bool {
  target = file_details.link_target_in(@folder(file.place), file.name) catch e {
    if e.reason is :invalid | :missing { return false }  // It isn't a link, or it's gone.
    fail e
  }

  not target.starts_with("/") and not target.starts_with("../")
}

// Renames a message's file, and fails if the new name is taken. Returns false if the old is gone.
pub fn Maildir.rename_new(self, from: FileName, target: Maildir, to: FileName) -> Bool {
  claim never uses files except [files.read, io.Folder.rename_new]

  // It's never a directory that's renamed.
  claim before io.Folder.rename_new(_, name, _, _, _) {
    name == from.name
      and last Maildir.stat(folder, from) returned some(found)
      and identical(folder, self)
      and found.kind is not :folder
  }

  found = @stat(from) else return false
  if found.kind is :folder { return false }  // It has taken a name that the message left.

  destination = target.folder(to.place)
  @folder(from.place).rename_new(from.name, to.name, durable: false, into: destination) catch e {
    // The same error comes from a destination that was deleted, where the message is still here.
    if e.reason is :missing and target.top.exists(to.place.name) { return false }
    fail e
  }

  true
}

// Like `rename_new`, but if the new name has the same message already, it just drops the old one.
pub fn Maildir.rename(self, from: FileName, target: Maildir, to: FileName) -> Bool {
  // The old name is removed only if the same message has the new one, durably.
  claim before Maildir.remove(folder, removed, _) {
    identical(folder, self)
      and removed == from
      and last Maildir.is_kept_as(_, from, keeper, to) returned some(true)
      and identical(keeper, target)
      and was_synced(target.folder(to.place))
  }

  claim never uses files except [
    files.read,
    io.Folder.sync,
    io.File.sync,
    Maildir.rename_new,
    Maildir.remove,
  ]

  loop {
    return @rename_new(from, target, to) catch e {
      if e.reason is not :exists { fail e }

      // If a reader has just taken either name away, start again.
      compared = @stat(from) else continue
      is_kept = @is_kept_as(from, target, to) else continue
      if not is_kept { fail e }
      target.folder(to.place).sync()
      @remove(from, compared)
      true
    }
  }
}

// Whether the other name is a link to this file or a safe copy of it, or none if either is gone.
pub fn Maildir.is_kept_as(self, file: FileName, other: Maildir, other_file: FileName) -> Bool? {
  claim if succeeds and result == true {
    Maildir.are_twins(_, file, _, other_file) returned some(true)
      or any is_safe_copy(original, kept) returned true {
        was_opened(self, file, original) and was_opened(other, other_file, kept)
      }
  }

  if try @are_twins(file, other, other_file) { return true }
  is_safe_copy(try @open_file(file), try other.open_file(other_file)) catch e {
    // What can't be compared isn't a copy.
    if e.reason is not :link | :is_folder | :not_file | :denied { fail e }
    false
  }
}

spec fn was_opened(maildir: Maildir, name: FileName, file: io.File) -> Bool {
  any Maildir.open_file(folder, opened) returned some(found) {
    identical(folder, maildir) and opened == name and identical(found, file)
  }
}

// Removes one name of a message, unless a syncer has passed it from the expected file to another.
// main.stet lists the functions that may do that.
pub fn Maildir.remove(self, file: FileName, expected: system.Stat) {
  if @stat(file) is some(found) and found.is_same_file(expected) {
    @folder(file.place).remove(file.name, durable: false)
  }
}

// Whether two names belong to one file, or none if either is gone. A power cut can leave both names
// of a rename.
pub fn Maildir.are_twins(self, file: FileName, other: Maildir, other_file: FileName) -> Bool? {
  first = try @stat(file)
  second = try other.stat(other_file)
  first.is_same_file(second)
}

// Makes every rename in the folder durable. cur/ goes before new/, so that a file's new name is
// safe before its old one is gone.
pub fn Maildir.sync(self) {
  claim if succeeds {
    was_synced(@top)
      and was_synced(@cur)
      and last io.Folder.sync(folder, _) returned _
      and identical(folder, @new)
  }

  @top.sync()
  @cur.sync()
  @new.sync()
}

spec fn was_synced(folder: io.Folder) -> Bool {
  any io.Folder.sync(synced, _) returned _ { identical(synced, folder) }
}

spec fn was_synced_whole(maildir: Maildir) -> Bool {
  any Maildir.sync(synced) returned _ { identical(synced, maildir) }
}

// Until a move out of this folder is durable, a power cut could bring the messages back with their
// old letters. So a marker warns the next tool, in case this one is killed.
pub fn Maildir.begin_move(self) {
  @top.create_new(pending_move_marker, replacing: none).close()
}

pub fn Maildir.finish_move(self, target: Maildir) {
  claim before io.Folder.remove(_, _, _) { was_synced_whole(target) and was_synced_whole(self) }
  claim if succeeds { was_synced_whole(target) and was_synced_whole(self) }

  target.sync()
  @sync()
  @top.remove(pending_move_marker, durable: false)
}

// Makes durable whatever a tool had done before it was killed, so that it's safe to build on.
pub fn Maildir.settle(self) {
  claim if succeeds { was_synced_whole(self) }

  if @top.exists(pending_move_marker) {
    // We don't know where the messages went, but a rename stays on its disk.
    match FileControl.sync_filesystem(@top.handle) {
      :done => {}
      :failed(:invalid) => {}  // On this kind of disk, the folder's own sync is all that there is.
      :failed(reason) => fail @top.error("", reason)
      :timed_out | :canceled | :malformed => fail NoAnswer {}
    }

    @top.remove(pending_move_marker, durable: false)
  }

  @sync()
}

// Writes standard input as a draft, and returns its name, which is the new message's id.
pub fn Maildir.receive(self) -> Text {
  id = new_id()
  @write_draft(id, replacing: none, draft => {
    while io.read_stdin_chunk() is some(chunk) { draft.add(chunk) }
  })

  id
}

fn new_id() -> Text {
  "{Clock.now().seconds()}.R{codec.hex(Random.bytes(12))}.mailtag"
}

// Copies a message here, with the time by which readers know when it came. The folder has to be
// locked, since every copy uses the same draft.
pub fn Maildir.store_copy(self, original: io.File, name: FileName) {
  @tmp.remove(copy_draft, durable: false)
  @write_draft(copy_draft, replacing: none, draft => {
    original.read_with(chunk => draft.add(chunk))
    details = file_details.metadata_of(original)
    mode = (details.mode & 0o777) | owner_may_read  // The original may be someone else's.
    file_details.set_metadata(draft, mode: mode, modified: details.modified)
  })

  @publish(copy_draft, name)
}

// Saves a file in the folder's top. It's the owner's from the moment that it appears. An existing
// file keeps its mode.
pub fn Maildir.save_for_owner(self, name: Str, contents: [u8]) {
  claim before io.Folder.rename(_, _, to, is_durable, _) {
    to == name and is_durable and Maildir.write_draft returned _
  }

  claim if succeeds { io.Folder.rename returned _ }

  draft_name = new_id()
  @write_draft(draft_name, replacing: name, draft => draft.add(contents))
  @tmp.rename(draft_name, name, into: @top) catch e {
    @discard(draft_name)
    fail e
  }
}

// Writes a file in tmp/, so that nobody sees it until it's whole, durable and the owner's.
fn Maildir.write_draft(self, draft_name: Str, replacing: Str?, write: fn(io.File) fails io.Error) {
  claim if succeeds { owners.give_to_owner returned _ and io.File.close returned _ }

  draft = @tmp.create_new(draft_name, replacing, mode: 0o600, replacing_in: @top)
  {
    owners.give_to_owner(draft, @top)
    write(draft)
    draft.close()
  } catch e {
    @discard(draft_name)
    fail e
  }
}

// Makes a draft a message.
pub fn Maildir.publish(self, draft_name: Str, name: FileName) {
  claim before io.Folder.rename_new(_, _, _, is_durable, _) { is_durable }
  claim if succeeds { io.Folder.rename_new returned _ }

  @tmp.rename_new(draft_name, name.name, into: @folder(name.place)) catch e {
    @discard(draft_name)
    fail e
  }
}

// Removes a draft after a failure. That first failure is the one to report.
pub fn Maildir.discard(self, draft_name: Str) {
  @tmp.remove(draft_name, durable: false) catch _ {}
}
