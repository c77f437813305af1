// The ways that one word can be written: with or without capitals, with any kind of apostrophe or
// hyphen, and with its accents joined to their letters or after them. Two texts that differ only
// in those are *spelled alike*, and have the same *key*.
import unicode
import ./hyphens

// Returns what all the ways of writing a word have in common.
pub fn key_of(word: Str) -> Text {
  if word.is_ascii() { word.lower_ascii() } else { unicode.fold_simple(normalized(word)) }
}

// Makes apostrophes straight and hyphens plain, and joins accents to their letters.
pub fn normalized(word: Str) -> Text {
  if word.is_ascii() { word } else { unicode.nfc(hyphens.plain(word)).replace("’", "'") }
}

type Shape = as_listed | capitalized | all_capitals

// A spelling that has capitals of its own, such as "iPhone", isn't given another at its start.
fn Shape.apply(self, spelling: Str) -> Text {
  match self {
    :as_listed => spelling
    :all_capitals => Text.from_chars(spelling.char_list().map(char => unicode.upper_char(char)))
    :capitalized => {
      var chars = spelling.char_list()
      if not chars.is_empty() and not has_capitals(spelling.cut('-').0) {
        chars[0] = unicode.title_char(chars[0])
      }

      Text.from_chars(chars)
    }
  }
}

pub fn has_capitals(text: Str) -> Bool { text.chars.any(char => unicode.is_upper(char)) }

// A word may have more capitals than its spelling in a list, but not fewer.
pub fn is_written_as(word: Str, spelling: Str) -> Bool {
  written = normalized(word)
  Shape.all.any(shape => shape.apply(spelling) == written)
}

// Writes a correction with the capitals and the apostrophes of the text that it replaces.
pub fn in_style_of(typed: Str, phrase: Str) -> Text {
  shape = shape_of(typed)
  after_first = typed[typed.first_chars(1).size..]
  var styled = List<Text>()
  for word in phrase.split(' ') {
    capitalized = Shape.capitalized.apply(word)
    styled.push(
      if styled.is_empty() or shape is :all_capitals {
        shape.apply(word)
      } else if after_first.contains(capitalized) {
        capitalized
      } else {
        word
      }
    )
  }

  if typed.contains("’") { styled.join(" ").replace("'", "’") } else { styled.join(" ") }
}

// Like `in_style_of`, but each word, and each part between hyphens, follows its own letters in
// `typed`. Returns none if the two can't be lined up, or there's no need to.
pub fn in_style_of_each_part(typed: Str, phrase: Str) -> Text? {
  parts = phrase.split_in(separators).map(part => copy part)
  if parts.size == 1 or shape_of(typed) is :all_capitals { return none }

  typed_parts = try lined_up(typed, parts)
  var styled = "", end = 0
  for at, part in parts {
    styled.add(in_style_of(typed_parts[at], part))
    end += part.size + 1
    if end <= phrase.size { styled.add(phrase[end - 1..end]) }
  }

  styled
}

const separators = ascii_set(" -")

// Cuts `typed` into a piece for each part, by counting letters if it has as many as they do, and
// otherwise at its own spaces and hyphens.
fn lined_up(typed: Str, parts: [Text]) -> List<Text>? {
  pieces = typed.split_in(separators).map(piece => copy piece)
  letters = pieces.join("")
  if letters.char_count() != parts.sum(part => part.char_count()) {
    return if pieces.size == parts.size { pieces } else { none }
  }

  var counted = List<Text>(), rest = letters[..]
  for part in parts {
    piece = rest.first_chars(part.char_count())
    counted.push(piece)
    rest = rest[piece.size..]
  }

  counted
}

// A capital in second place was meant for the first, as in "hTe".
fn shape_of(typed: Str) -> Shape {
  capitals = typed.char_list().count(char => unicode.is_upper(char))
  if capitals >= 2 and not typed.chars.any(char => unicode.is_lower(char)) { return :all_capitals }
  if has_capitals(typed.first_chars(2)) { :capitalized } else { :as_listed }
}

test "a word may be capitalized or all in capitals" {
  expect is_written_as(each("café", "Café", "CAFÉ", "cafe\u{301}"), "café")
  expect is_written_as(each("O'Neil", "O’Neil", "O'NEIL"), "O'Neil")
  expect not is_written_as(each("THe", "tHe"), "the")
  expect not is_written_as("london", "London") and not is_written_as("IPhone", "iPhone")
}
