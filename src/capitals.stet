// The ways that one word can be written: with or without capitals, and with either apostrophe.
import unicode

// Returns what all the ways of writing a word have in common.
pub fn key_of(word: Str) -> Text {
  if word.is_ascii() { word.lower_ascii() } else { unicode.fold_simple(normalized(word)) }
}

// Makes apostrophes straight, and joins accents to their letters.
pub fn normalized(word: Str) -> Text {
  if word.is_ascii() { word } else { unicode.nfc(word).replace("’", "'") }
}

pub type Shape = as_listed | capitalized | all_capitals

// A spelling that has capitals of its own, such as "iPhone", isn't given another at its start.
pub fn Shape.apply(self, spelling: Str) -> Text {
  match self {
    :as_listed => spelling
    :all_capitals => Text.from_chars(spelling.char_list().map(char => unicode.upper_char(char)))
    :capitalized => {
      var chars = spelling.char_list()
      has_capitals = spelling.cut_in(separators).0.chars.any(char => unicode.is_upper(char))
      if not has_capitals and not chars.is_empty() { chars[0] = unicode.title_char(chars[0]) }
      Text.from_chars(chars)
    }
  }
}

pub const separators = ascii_set(" -")

// A word may have more capitals than its spelling in a list, but not fewer.
pub fn is_written_as(word: Str, spelling: Str) -> Bool {
  written = normalized(word)
  Shape.all.any(shape => shape.apply(spelling) == written)
}

test "a word may be capitalized or all in capitals" {
  expect is_written_as(each("café", "Café", "CAFÉ", "cafe\u{301}"), "café")
  expect is_written_as(each("O'Neil", "O’Neil", "O'NEIL"), "O'Neil")
  expect not is_written_as(each("THe", "tHe"), "the")
  expect not is_written_as("london", "London") and not is_written_as("IPhone", "iPhone")
}
