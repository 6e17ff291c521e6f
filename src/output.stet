// How results are printed, and in what order.
import system

// Names that aren't UTF-8 are printed as they were given, so that they can be passed back. A
// control character in one would break the line up, so it's printed as a question mark.
pub fn row(cells: [Text]) -> List<u8> {
  var line = List<u8>()
  for column, cell in cells {
    if column > 0 { line.push('\t') }
    for byte in system.raw_name_bytes(cell) {
      line.push(if byte < ' ' { '?' } else { byte })
    }
  }

  line.push('\n')
  line
}

// The order of `list`. It differs from `in_byte_order` only for names that aren't UTF-8, whose
// stray bytes are held in a Text as other characters. Scripts may rely on either order, so both
// stay.
pub fn in_text_order(take names: List<Text>) -> List<Text> {
  names.sort()
  names
}

// The order of `find`, `retag` and `gather`, which is that of the bytes on the disk.
pub fn in_byte_order(names: [Text]) -> List<Text> {
  names.map(name => (system.raw_name_bytes(name), name)).sorted().map(((_, name)) => name)
}
