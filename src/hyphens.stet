// The kinds of hyphen that come with text from web pages and word processors.

// This only says where a line may be broken, so it's no part of a word's spelling.
pub const soft = '\u{ad}'

pub fn is_hyphen(char: Char) -> Bool { char is '-' | '\u{2010}' | '\u{2011}' }

// Drops the soft hyphens, and makes the others plain.
pub fn plain(text: Str) -> Text {
  if text.is_ascii() { return text }

  var made = ""
  for char in text.chars {
    if char != soft {
      made.push_char(if is_hyphen(char) { '-' } else { char })
    }
  }

  made
}

// Gives each hyphen of `text` the kind of its counterpart in `model`. If they haven't as many as
// each other, that's the one that's nearest.
pub fn in_style_of(model: Str, text: Str) -> Text {
  theirs = placed(model.char_list().filter(char => char != soft))
  var chars = text.char_list()
  ours = placed(chars)
  for index, (at, _) in ours {
    if theirs.size == ours.size {
      chars[at] = theirs[index].1
    } else if theirs.min_by(((other, _)) => (other - at).abs()) is some((_, nearest)) {
      chars[at] = nearest
    }
  }

  Text.from_chars(chars)
}

// Returns each hyphen with its position.
fn placed(chars: [Char]) -> List<(Size, Char)> {
  var found = List<(Size, Char)>()
  for at, char in chars {
    if is_hyphen(char) { found.push((at, char)) }
  }

  found
}
