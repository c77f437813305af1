// Finds the words whose spelling is checked.
//
// A *run* is the text between two blanks, such as "(well-known)," or "https://example.com/a". A run
// that has a digit or looks like an address is left alone as a whole.
import unicode
import ./letter { Span }

pub fn is_blank(byte: u8) -> Bool { byte is ' ' | '\t' | '\n' | '\r' }

// Returns the run that touches a position. It's empty if there are blanks on both sides.
pub fn run_around(text: Str, position: Size) -> Span {
  require position <= text.size

  var start = position, end = position
  while start > 0 and not is_blank(text[start - 1]) { start -= 1 }
  while end < text.size and not is_blank(text[end]) { end += 1 }
  Span { start, end }
}

// Returns, in order, the words of every run that touches the span.
pub fn words_near(text: Str, span: Span) -> List<Span> {
  require span.end <= text.size

  var found = List<Span>(), position = span.start
  while position <= span.end {
    run = run_around(text, position)
    found.append(words_of(text, run))
    position = run.end + 1
  }

  found
}

pub fn all_words(text: Str) -> List<Span> { words_near(text, Span { start: 0, end: text.size }) }

// Returns the word together with the one before it, and with the one after it, wherever there's
// just one space between them.
pub fn pairs_with(text: Str, word: Span) -> List<Span> {
  var pairs = List<Span>()
  if pair_ending_with(text, word) is some(pair) { pairs.push(pair) }
  if text.get(word.end) == ' '
      and words_of(text, run_around(text, word.end + 1)).first() is some(next)
      and next.start == word.end + 1 {
    pairs.push(Span { start: word.start, end: next.end })
  }

  pairs
}

pub fn pair_ending_with(text: Str, word: Span) -> Span? {
  if text.get(word.start - 1) != ' ' { return none }

  previous = try words_of(text, run_around(text, word.start - 1)).last()
  if previous.end == word.start - 1 { Span { start: previous.start, end: word.end } } else { none }
}

// A word is made of letters, with single apostrophes or hyphens between them.
pub fn words_of(text: Str, run: Span) -> List<Span> {
  claim if is_left_alone(run.of(text)) { result.is_empty() }

  var found = List<Span>()
  if is_left_alone(run.of(text)) { return found }

  var can_extend = false
  for (offset, char) in unicode.char_indices(run.of(text)) {
    start = run.start + offset
    end = start + char.utf8_size()
    if not is_word_char(char) {
      can_extend = is_joiner(char) and found.last() is some(word) and word.end == start
    } else if can_extend {
      found[found.size - 1].end = end
    } else {
      found.push(Span { start, end })
      can_extend = true
    }
  }

  found
}

pub fn is_word_char(char: Char) -> Bool {
  unicode.is_letter(char) or unicode.category(char) is :nonspacing_mark | :spacing_mark
}

pub fn is_joiner(char: Char) -> Bool { char is '\'' | '’' | '-' }

fn is_left_alone(run: Str) -> Bool {
  claim if run.bytes.any(byte => '0' <= byte <= '9') or run.contains("://") { result }

  run.bytes.any(byte => byte.is_digit())
    or run.contains("://")
    or run.has('@')
    or starts_address(run)
    or has_inner_dot(run)
    or run.chars.any(char => unicode.is_digit(char))
}

// An address that's only partly typed counts too, so that it isn't underlined on the way.
fn starts_address(run: Str) -> Bool {
  rest =
    unicode.split_prefix_where(run, char => not is_word_char(char)).1.first_bytes(6).lower_ascii()
  ["www.", "http:", "https:"].any(start => rest.starts_with(start))
}

// As in "example.com", and also "notes.txt" and "p.m."
fn has_inner_dot(run: Str) -> Bool {
  var is_after_letter = false, is_after_dot = false
  for char in run.chars {
    if is_after_dot and is_word_char(char) { return true }
    is_after_dot = is_after_letter and char == '.'
    is_after_letter = is_word_char(char)
  }

  false
}
