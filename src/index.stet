// The names of a folder's message files, while programs that take no lock are renaming them.
//
// Linux may leave a file out of a listing if it's renamed meanwhile, as when a reader marks it as
// seen. Its letters would then look unused. So an Index starts an inotify watch before it lists,
// and adds each name that the watch reports. It may have names that are gone, but it misses no
// message.
//
// A reader may also link a new name before it unlinks the old one. Renaming the old name then
// succeeds, and leaves the link as it was. So after any renames, catch up and look again.
import file_details
import io
import system
import unix
import ./letters { Letters, no_letters, union }
import ./maildir { Entry, Maildir }
import ./names { FileName, Place, is_message }
import ./nesting
import ./problems { Problem }
import ./watching

// A change is reported as it's made, so this is ample. Running out of it only costs another look.
const max_fence_wait = 500ms

pub type Index {
  files: Map<Text, List<FileName>> = Map(),  // by message id
  directories: Set<FileName> = Set(),        // They aren't messages, but their names are taken.
  watcher: unix.Watcher,
  places: Map<Int, Place> = Map(),  // by watch id
}

// `spare` is a watcher that an earlier Index has finished with.
pub fn Index.of(maildir: Maildir, take spare: unix.Watcher? = none) -> Index {
  // A nested folder's legend would be listed as a message. Locking checks too, but one may have
  // been made during the wait, and a delivery's lock doesn't check.
  nesting.check_existing(maildir)
  var index = Index { watcher: spare else watching.open(maildir.top.name) }
  for place in Place.all {
    watch_id = index.watch(maildir, place.name)
    index.places[watch_id] = place
  }

  // A watch goes by the folder's path, which may have changed while we waited for the lock.
  if not maildir.is_at_its_path() { fail maildir.top.error("", :changed) }
  index.list(maildir)
  index
}

// Stops watching. Returns none if that fails, since a watch that's left could report old names.
pub fn Index.into_watcher(take self) -> unix.Watcher? {
  for watch_id, _ in @places {
    if not watching.try_remove(@watcher, watch_id) { return none }
  }

  take @watcher
}

// Returns each message's letters. If several files have one id, they count as one message.
pub fn Index.letters(self) -> List<(Text, Letters)> {
  @files.map((id, files) => (id, letters_of(files)))
}

fn letters_of(files: [FileName]) -> Letters {
  var letters = no_letters
  for file in files { letters = union(letters, file.letters()) }
  letters
}

// Whether the index has a name for the message. It has none once they've all been taken.
pub fn Index.has_message(self, id: Str) -> Bool {
  @files.get(id) is some(files) and not files.is_empty()
}

// Whether the message has such a name, or has had one since it was last taken from the index.
pub fn Index.has_file(self, id: Str, is_wanted: fn(FileName) -> Bool) -> Bool {
  @files.get(id) is some(files) and files.any(is_wanted)
}

// Finishes each relabeling that a power cut left with both names. Twins that have the same letters
// are left alone, since a reader may have linked one and be about to unlink the other.
pub fn Index.merge_twins(edit self, maildir: Maildir) {
  for id, files in @files.filter((_, files) => files.size > 1) {
    is_split = files.any(first => files.any(second => {
      first.letters() != second.letters() and maildir.are_twins(first, maildir, second) == true
    }))

    if is_split { @relabel(maildir, id, _ => letters_of(files)) }
  }
}

// Renames a message's files to have the letters that `change` returns, and keeps whatever flags a
// reader gives them meanwhile. It doesn't sync.
pub fn Index.relabel(edit self, maildir: Maildir, id: Str, change: fn(Letters) -> Letters) {
  while @take_file(id, file => change(file.letters()) != file.letters()) is some(file) {
    renamed = file.with_letters(change(file.letters()))
    @rename_apart(maildir, file, renamed, name => maildir.rename(file, maildir, name))
  }
}

// Gives a message the flags of another of its files, which is about to be removed. It doesn't sync.
pub fn Index.merge_flags(edit self, maildir: Maildir, other: FileName) {
  // If the same message has the name that we want, both stay. A reader may have linked ours from
  // that one, and be about to unlink it.
  claim never uses Maildir.remove

  while @take_file(other.id(), file => file.with_flags_of(other) != file) is some(file) {
    @rename_apart(maildir, file, file.with_flags_of(other), name => {
      maildir.rename_new(file, maildir, name) catch e {
        if e.reason is not :exists or maildir.is_kept_as(file, maildir, name) == false { fail e }
        true
      }
    })
  }
}

// Gives a file the wanted name, with an extra field if a different file has that. `rename` fails
// with :exists in that case, and returns false if the file's old name is gone.
fn Index.rename_apart(
  edit self,
  maildir: Maildir,
  file: FileName,
  take wanted: FileName,
  rename: fn(FileName) -> Bool fails io.Error,
) {
  if wanted.place != file.place and maildir.is_tied_to_place(file) { wanted.place = file.place }

  var is_renamed = false
  name = wanted.first_free(candidate => {
    is_renamed = rename(candidate) catch io.Error { reason: :exists, .. } { return false }
    true
  })

  if is_renamed { @add(name) } else { @catch_up(maildir) }
}

// Returns the wanted name, with an extra field if a directory has that.
pub fn Index.clear_of_directories(self, take wanted: FileName) -> FileName {
  wanted.first_free(name => not @directories.has(name))
}

// Opens one of a message's files. Returns none if the message is gone.
pub fn Index.open(edit self, maildir: Maildir, id: Str) -> io.File? {
  var opened = @look_at_files(maildir, id, max_files: 1, name => maildir.open_file(name))
  opened.pop()
}

// Whether any of a message's files is a symbolic link.
pub fn Index.has_link(edit self, maildir: Maildir, id: Str) -> Bool {
  @look_at_files(maildir, id, name => maildir.stat(name)).any(stat => stat.kind is :link)
}

// Returns a message's names, without those that a rename has replaced.
pub fn Index.current_files(edit self, maildir: Maildir, id: Str) -> List<FileName> {
  if not @has_several_files(id) { return @files.get(id) else [] }

  seen = @look_at_files(maildir, id, may_be_read_only: true, name => {
    (name, try file_details.metadata_in(maildir.folder(name.place), name.name))
  })

  var current = Map<FileName, unix.Metadata>()
  for (name, details) in seen {
    // If a file with one link was seen under another name, it has just been renamed.
    current.retain((_, earlier) => details.links > 1 or not earlier.is_same_file(details))
    current[name] = details
  }

  current.keys()
}

// Returns what `look` finds in each of a message's files, wherever a reader renames them meanwhile.
// `look` returns none if that name is gone, and catching up then gives the file's new one.
pub fn Index.look_at_files<T: Owned>(
  edit self,
  maildir: Maildir,
  id: Str,
  max_files: Int = Int.max_value(),
  may_be_read_only: Bool = false,
  look: fn(FileName) -> T? fails io.Error | Problem,
) -> List<T> {
  // Names stay out of the index until the end, so that what's left there is what's still to see.
  var findings = List<T>(), present = List<FileName>()
  while findings.size < max_files and @take_file(id, _ => true) is some(name) {
    finding = look(name) else {
      if may_be_read_only { @try_to_catch_up(maildir) } else { @catch_up(maildir) }
      continue
    }

    findings.push(finding)
    present.push(name)
  }

  for name in take present { @add(name) }
  findings
}

pub fn Index.has_several_files(self, id: Str) -> Bool {
  @files.get(id) is some(files) and files.size > 1
}

// Removes a name from the index. If the file turns out not to have it any more, the caller has to
// catch up, to learn its new name.
pub fn Index.take_file(edit self, id: Str, is_wanted: fn(FileName) -> Bool) -> FileName? {
  edit files = @files.get(id) else return none
  files.remove(try files.find_where(is_wanted))
}

// Adds every name that has appeared so far.
pub fn Index.catch_up(edit self, maildir: Maildir) {
  while not @read_to_fence(maildir) { @list(maildir) }
}

// Catching up touches tmp/. A backup doesn't allow that, and there the listing has to do.
pub fn Index.try_to_catch_up(edit self, maildir: Maildir) {
  claim Index.catch_up called

  @catch_up(maildir) catch io.Error { reason: :read_only | :denied, .. } {}
}

// Events come in order. So once a new watch has reported a change, every earlier event has been
// read, which a timeout couldn't show. Returns false if the kernel's queue had overflowed, or if
// that change isn't reported. It never is if tmp/ was replaced between the watch and the touch.
fn Index.read_to_fence(edit self, maildir: Maildir) -> Bool {
  fence = @watch(maildir, "tmp")
  now = system.FileTime.of(Clock.now())
  file_details.set_times("{maildir.path}/tmp", now, now)

  deadline = Clock.monotonic() + max_fence_wait
  var is_past_fence = false, has_lost_events = false
  while not is_past_fence and not has_lost_events and Clock.monotonic() < deadline {
    changes = watching.next_changes(@watcher, maildir.top.name, max_fence_wait) else break
    for change in changes {
      if change.id == fence { is_past_fence = true }
      if change.kind is :events_lost { has_lost_events = true }
      if change.kind is :created | :moved_here and @places.get(change.id) is some(place) {
        name = FileName { place, name: system.decode_file_name(change.name) }
        @add_entry(Entry { name, is_directory: change.is_folder })
      }
    }
  }

  watching.remove(@watcher, maildir.top.name, fence)
  is_past_fence and not has_lost_events
}

fn Index.watch(self, maildir: Maildir, subfolder: Str) -> Int {
  watching.add(@watcher, maildir.top.name, "{maildir.path}/{subfolder}")
}

// Adds the names that a listing shows. It may miss one that's being renamed, so catch up afterward.
pub fn Index.list(edit self, maildir: Maildir) {
  for place in Place.all {
    for entry in take maildir.entries(place) { @add_entry(entry) }
  }
}

fn Index.add_entry(edit self, take entry: Entry) {
  if entry.is_directory { @directories.add(take entry.name) } else { @add(take entry.name) }
}

pub fn Index.add(edit self, take file: FileName) {
  if is_message(file.name) { @files.get_or_insert(file.id(), []).push_unique(file) }
}
