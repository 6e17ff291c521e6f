fn renamed(place: Place, name: Str, letters: Str) -> Text {
  FileName { place, name }.with_letters(letters_in(letters)).path()
}

test renamed {
  :new, "m", ""                  => "new/m"
  :new, "m", "ca"                => "cur/m:2,ac"
  :cur, "m:2,RSab", "bz"         => "cur/m:2,RSbz"
  :cur, "m:2,Sa", ""             => "cur/m:2,S"
  :cur, "m,S=12:2,aS,extra", "b" => "cur/m,S=12:2,Sb,extra"
  :cur, "m:1,abc", "d"           => "cur/m:1,abc:2,d"
}

test id_from_argument {
  "m"             => "m"
  "m:2,Sa"        => "m"
  "In/cur/m:2,Sa" => "m"
}

table Piece | text: Str {
  mark      | ":2,"
  half_mark | ":2"
  comma     | ","
  flag      | "S"
  letter    | "q"
  accent    | "é"
}

test "any name takes any letters, and keeps its id" (pieces: List<Piece>, letters: Letters) {
  file = FileName { place: :cur, name: pieces.map(piece => piece.text).join("") }
  expect file.with_letters(letters).letters() == letters
  expect file.with_letters(letters).id() == file.id()
}
