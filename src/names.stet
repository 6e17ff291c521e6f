// The names of message files. In `cur/1700.x,U=5:2,RSad`, the message's id is `1700.x`, `U=5` is a
// field that belongs to a syncer, R and S are flags that belong to mail readers, and a and d are
// the letters of its tags.
import system
import ./letters { Letters, letters_in, no_letters, spell }

// Mail arrives in new/, and moves to cur/ when it's given flags or letters.
pub type Place = new | cur

// The names are written out because a Path refuses to follow a link whose name came from data.
pub fn Place.path_in(self, folder: Path) -> Path {
  match self {
    :new => "{folder}/new"
    :cur => "{folder}/cur"
  }
}

pub data FileName { place: Place, name: Text }

const flags_mark = ":2,"
const max_name_bytes = 255
const trashed: Char = 'T'

// Returns the part of a message's name that never changes.
pub fn id_in(name: Str) -> Str { stem_of(name).cut(',').0 }

// Returns the id and its fields.
fn stem_of(name: Str) -> Str { name.cut_text(flags_mark).0 }

// Returns the id of the message that a user means by its id, its file's name or its path.
pub fn id_from_argument(argument: Str) -> Str {
  (whole, last_name) = argument.cut_last('/')
  id_in(last_name else whole)
}

// By Maildir's convention, a hidden file isn't a message.
pub fn is_message(name: Str) -> Bool { not name.is_empty() and not name.starts_with(".") }

pub fn FileName.id(self) -> Str { id_in(@name) }
pub fn FileName.path(self) -> Text { "{@place}/{@name}" }

// Returns the flags and letters, and any fields that another program has put after them.
fn FileName.flags_and_fields(self) -> (Str, Str?) {
  (@name.cut_text(flags_mark).1 else "").cut(',')
}

pub fn FileName.letters(self) -> Letters { letters_in(@flags_and_fields().0) }

fn FileName.flags(self) -> List<Char> {
  @flags_and_fields().0.char_list().filter(flag => flag is not 'a'..='z')
}

// Returns the name that has just these letters, and is otherwise the same.
pub fn FileName.with_letters(self, letters: Letters) -> FileName {
  if letters == @letters() { return self }
  FileName {
    place: if letters == no_letters { @place } else { :cur },
    name: @spelled(@flags(), letters),
  }
}

// Returns the name for a file that stands in for `other` too. It has the flags of both, but it's
// trash only if both were, since a reader would delete it.
pub fn FileName.with_flags_of(self, other: FileName) -> FileName {
  (ours, theirs) = (Set.of(@flags()), Set.of(other.flags()))
  var flags = ours.union(theirs)
  if not (ours.has(trashed) and theirs.has(trashed)) { flags.swap_remove(trashed) }
  if flags == ours { return self }
  FileName { place: :cur, name: @spelled(flags.keys().sorted(), @letters()) }
}

// Returns this name if it's free, and otherwise the one with the lowest extra field that is.
pub fn FileName.first_free<E>(take self, is_free: fn(FileName) -> Bool fails E) -> FileName {
  if is_free(self) { return self }

  var number = 1
  while not is_free(@with_extra_field(number)) { number += 1 }
  @with_extra_field(number)
}

// Returns a name that differs only by one more field. Each number from 1 up gives another.
fn FileName.with_extra_field(self, number: Size) -> FileName {
  name = @spelled(@flags(), @letters())

  // A name that has just lost a letter always has room for a comma.
  has_room = system.raw_name_bytes("{name},{number}").size <= max_name_bytes
  field = if has_room { ",{number}" } else { ",".repeat(number) }

  // A comma after ":2" would start the flags, so there the field goes last.
  stem = stem_of(name)
  at = if stem.ends_with(":2") { name.size } else { stem.size }
  FileName { place: @place, name: "{name[..at]}{field}{name[at..]}" }
}

fn FileName.spelled(self, flags: [Char], letters: Letters) -> Text {
  var name = "{stem_of(@name)}{flags_mark}"
  for flag in flags { name.push_char(flag) }
  name.add(spell(letters))
  if @flags_and_fields().1 is some(fields) { name.add(",{fields}") }
  name
}
