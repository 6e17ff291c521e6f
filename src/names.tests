fn renamed(place: Place, name: Str, letters: Str) -> Text {
  FileName { place, name }.with_letters(letters_in(letters)).path()
}

test renamed {
  :new, "m", ""                  => "new/m"
  :new, "m", "ca"                => "cur/m:2,ac"
  :cur, "m:2,RSab", "bz"         => "cur/m:2,RSbz"
  :cur, "m:2,Sa", ""             => "cur/m:2,S"
  :cur, "m,S=12:2,aS,extra", "b" => "cur/m,S=12:2,Sb,extra"
  :cur, "m:1,abc", "d"           => "cur/m:1,abc:2,d"
}

fn merged(place: Place, name: Str, other: Str) -> Text {
  FileName { place, name }.with_flags_of(FileName { place: :cur, name: other }).path()
}

test merged {
  :new, "m", "m:2,b"                => "new/m"
  :new, "m", "m:2,S"                => "cur/m:2,S"
  :cur, "m:2,Sa,extra", "m:2,FSb,X" => "cur/m:2,FSa,extra"
  :cur, "m:2,SR", "m:2,RT"          => "cur/m:2,SR"
  :new, "m,U=5", "m,U=6:2,S"        => "cur/m,U=5:2,S"
  :cur, "m:2,T", "m"                => "cur/m:2,"
  :cur, "m:2,T", "m:2,ST"           => "cur/m:2,ST"
}

fn set_apart(name: Str, number: Size) -> Text {
  FileName { place: :cur, name }.with_extra_field(number).name
}

test set_apart {
  "m:2,Sa", 1           => "m,1:2,Sa"
  "m,U=5:2,S,extra", 12 => "m,U=5,12:2,S,extra"
  "m:2:2,S", 1          => "m:2:2,S,1"
}

expect set_apart("{"m".repeat(250)}:2,", 1) == "{"m".repeat(250)},1:2,"
expect set_apart("{"m".repeat(251)}:2,", 1) == "{"m".repeat(251)},:2,"

fn first_free_of(taken: [Str]) -> Text {
  FileName { place: :cur, name: "m:2,S" }.first_free(file => not taken.has(file.name)).name
}

expect first_free_of(["m,1:2,S"]) == "m:2,S"
expect first_free_of(["m:2,S", "m,1:2,S", "m,3:2,S"]) == "m,2:2,S"

test id_from_argument {
  "m"                   => "m"
  "m:2,Sa"              => "m"
  "In/cur/m:2,Sa"       => "m"
  "m,S=4,U=6"           => "m"
  "a,b/cur/m,U=5:2,S,x" => "m"
  "m:1,U=5:2,"          => "m:1"
}

table Piece | text: Str {
  mark      | ":2,"
  half_mark | ":2"
  comma     | ","
  flag      | "S"
  trash     | "T"
  letter    | "q"
  accent    | "é"
}

fn name_from(pieces: [Piece]) -> FileName {
  FileName { place: :cur, name: pieces.map(piece => piece.text).join("") }
}

test "any name takes any letters, and keeps its id and fields" (
  pieces: List<Piece>,
  letters: Letters,
) {
  file = name_from(pieces)
  expect file.with_letters(letters).letters() == letters
  expect file.with_letters(letters).id() == file.id()
  expect file.with_letters(letters).name.starts_with(file.name.cut_text(":2,").0)
}

test "any name takes an extra field, and keeps its id, flags and letters" (pieces: List<Piece>) {
  file = name_from(pieces)
  apart = file.with_extra_field(1)
  expect apart != file and apart != file.with_extra_field(2)
  expect apart.id() == file.id() and apart.flags() == file.flags()
  expect apart.letters() == file.letters()
}

test "any name takes another's flags once, and keeps its id and letters" (
  ours: List<Piece>,
  theirs: List<Piece>,
) {
  file = name_from(ours).with_flags_of(name_from(theirs))
  expect file.id() == name_from(ours).id() and file.letters() == name_from(ours).letters()
  expect file.with_flags_of(name_from(theirs)) == file
}
