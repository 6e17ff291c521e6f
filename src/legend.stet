// Tags, and the legend that says what each letter means in one folder.
import ./letters { Letter, letter_count }

pub const file_name = "dovecot-keywords"

// Tabs and line breaks separate tags, in the legend and in what the tool prints.
pub type Tag = Text where is_tag(it), "can't be empty or have control characters"

fn is_tag(text: Str) -> Bool { not text.is_empty() and text.bytes.all(byte => byte >= ' ') }

// The tag that each letter stands for.
pub type Legend = [Tag?; letter_count]

pub const empty_legend: Legend = [none; letter_count]

pub fn letter_of(legend: Legend, tag: Tag) -> Letter? {
  claim (result is none) == every letter in 0..letter_count { legend[letter] != tag }
  claim if result is some(letter) { legend[letter] == tag }

  for letter in 0..letter_count {
    if legend[letter] == tag { return letter }
  }

  none
}

pub fn with_meaning(legend: Legend, letter: Letter, meaning: Tag?) -> Legend {
  var changed = legend
  changed[letter] = meaning
  changed
}

pub data BadLine { number: Int }

// Reads lines such as `0 urgent`, where 0 is the letter a. A line that makes no sense isn't
// skipped, because the next save would erase it.
pub fn parse(text: Str) -> Legend {
  var legend = empty_legend
  for index, line in text.lines() {
    if line.is_empty() { continue }
    (letter, tag) = parse_line(line) else fail BadLine { number: index + 1 }
    if legend[letter] is not none { fail BadLine { number: index + 1 } }
    legend[letter] = tag
  }

  legend
}

fn parse_line(line: Str) -> (Letter, Tag)? {
  (digits, name) = line.cut(' ')
  (try Letter.of(try digits.parse_digits(10)), try Tag.of(try name))
}

pub fn format(legend: Legend) -> Text {
  var text = ""
  for letter, meaning in legend {
    if meaning is some(tag) { text.add("{letter} {tag}\n") }
  }

  text
}
