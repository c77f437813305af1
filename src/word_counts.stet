// Counts words, to find the place of a put-back word that has been erased. These aren't quite the
// words that words.stet finds to check: numbers and addresses count too, and a word has to start in
// the same place however much of it has been erased.
import unicode
import ./hyphens
import ./letter { Span }
import ./words { is_joiner, is_word_char }

// Returns, in order, where each word in the span starts.
pub fn starts_in(text: Str, span: Span) -> List<Size> {
  var starts = List<Size>()
  for at in span.start..span.end {
    if is_start(text, at) { starts.push(at) }
  }

  starts
}

// Returns the start of the word that's so many before a position, or 0 if there aren't that many.
pub fn back_by(text: Str, position: Size, count: Size) -> Size {
  var at = position, passed = 0
  while at > 0 and passed < count {
    at -= 1
    if is_start(text, at) { passed += 1 }
  }

  at
}

// This never looks ahead, since what follows may have been erased. A ; or a [ is taken for a slip,
// as in "don;t". A comma isn't, as it's likelier to part two words.
fn is_start(text: Str, at: Size) -> Bool {
  if not text.is_boundary(at) { return false }

  var before = text[..at], after = text[at..]
  if not is_counted(after.next_char()) { return false }

  previous = last_seen(edit before) else return true
  not is_counted(
    if is_joiner(previous) or previous is ';' | '[' { last_seen(edit before) } else { previous }
  )
}

fn is_counted(char: Char?) -> Bool {
  char is some(it) and (unicode.is_letter(it) or unicode.is_digit(it))
}

// Takes off the last character, along with any accents and soft hyphens after it.
fn last_seen(edit text: Str) -> Char? {
  loop {
    char = try text.next_back()
    if char != hyphens.soft and (unicode.is_letter(char) or not is_word_char(char)) { return char }
  }
}

// `starts` is in order.
pub fn count_before(starts: [Size], position: Size) -> Int {
  starts.partition_point(start => start < position)
}

pub fn count_between(starts: [Size], from: Size, to: Size) -> Int {
  count_before(starts, to) - count_before(starts, from)
}
