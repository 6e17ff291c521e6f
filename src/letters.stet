// The 26 letters that can stand for tags, and sets of them.

pub const letter_count = 26

// A letter's place in the alphabet, from 0 for a.
pub type Letter = Int where 0 <= it < letter_count

// Whether each letter is in the set.
pub type Letters = [Bool; letter_count]

pub const no_letters: Letters = [false; letter_count]

pub fn letter_char(letter: Letter) -> Char { Char(u8(letter) + 'a') }

// Returns the lower-case letters that are in `text`.
pub fn letters_in(text: Str) -> Letters {
  var letters = no_letters
  for byte in text.bytes {
    if byte is 'a'..='z' { letters[byte - 'a'] = true }
  }

  letters
}

pub fn spell(letters: Letters) -> Text {
  var text = ""
  for letter in 0..letter_count {
    if letters[letter] { text.push_char(letter_char(letter)) }
  }

  text
}

pub fn union(first: Letters, second: Letters) -> Letters {
  var either = first
  for letter in 0..letter_count {
    if second[letter] { either[letter] = true }
  }

  either
}

expect spell(letters_in("SzRaé\{a")) == "az"
expect spell(union(letters_in("ab"), letters_in("bc"))) == "abc"
