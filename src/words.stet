// Finds the words whose spelling is checked.
//
// A *run* is the text between two blanks, such as "(well-known)," or "https://example.com/a". A run
// that has a digit or looks like an address is left alone as a whole.
import unicode
import ./letter { Span }

pub fn is_blank(byte: u8) -> Bool { byte is ' ' | '\t' | '\n' | '\r' }

// Whether a byte shows that it's in a number or an address: a digit, an @, the start of "://", or a
// dot between two letters. This is rule 3 in its own words, so it uses none of the code below.
pub spec fn is_sign(text: [u8], at: Int) -> Bool {
  0 <= at < text.size
    and (text[at] is '0'..='9' | '@'
      or (at + 2 < text.size and text[at] == ':' and text[at + 1] == '/' and text[at + 2] == '/')
      or (0 < at < text.size - 1
        and text[at] == '.'
        and text[at - 1] is 'a'..='z' | 'A'..='Z'
        and text[at + 1] is 'a'..='z' | 'A'..='Z'))
}

pub spec fn has_no_blank(text: [u8], start: Int, end: Int) -> Bool {
  every at in max(start, 0)..min(end, text.size) { text[at] is not ' ' | '\t' | '\n' | '\r' }
}

// Whether a span is clear of every address and word with digits: it has no sign of one, and there's
// a blank between it and each sign on either side.
pub spec fn spares_addresses(text: [u8], span: Span) -> Bool {
  every at in 0..text.size {
    if is_sign(text, at) {
      (at < span.start and not has_no_blank(text, at, span.start))
        or (at >= span.end and not has_no_blank(text, span.end, at))
    }
  }
}

spec fn is_run(text: [u8], run: Span) -> Bool {
  run.end <= text.size
    and (run.start == 0 or text[run.start - 1] is ' ' | '\t' | '\n' | '\r')
    and (run.end == text.size or text[run.end] is ' ' | '\t' | '\n' | '\r')
}

// Returns the run that touches a position. It's empty if there are blanks on both sides.
pub fn run_around(text: Str, position: Size) -> Span {
  require position <= text.size
  claim is_run(text.bytes, result) and result.start <= position <= result.end

  var start = position, end = position
  while start > 0 and not is_blank(text[start - 1]) { start -= 1 }
  while end < text.size and not is_blank(text[end]) { end += 1 }
  Span { start, end }
}

// Returns, in order, the words of every run that touches the span.
pub fn words_near(text: Str, span: Span) -> List<Span> {
  require span.end <= text.size
  claim every word in result { spares_addresses(text.bytes, word) }

  var found = List<Span>(), position = span.start
  while position <= span.end {
    run = run_around(text, position)
    found.append(words_of(text, run))
    position = run.end + 1
  }

  found
}

pub fn all_words(text: Str) -> List<Span> {
  claim every word in result { spares_addresses(text.bytes, word) }

  words_near(text, Span { start: 0, end: text.size })
}

// A word is made of letters and their marks, with single apostrophes or hyphens between them.
pub fn words_of(text: Str, run: Span) -> List<Span> {
  claim if is_left_alone(run.of(text)) { result.is_empty() }
  claim every word in result { run.start <= word.start < word.end <= run.end }
  claim if is_run(text.bytes, run) {
    every word in result { spares_addresses(text.bytes, word) }
  }

  var found = List<Span>()
  if is_left_alone(run.of(text)) { return found }

  var can_extend = false, end = run.start
  for char in run.of(text).chars {
    invariant every word in found { run.start <= word.start < word.end <= end }

    start = end
    end += char.utf8_size()
    if not is_word_char(char) {
      can_extend = is_joiner(char) and found.last() is some(word) and word.end == start
    } else if can_extend {
      found[found.size - 1].end = end
    } else if unicode.is_letter(char) {
      found.push(Span { start, end })
      can_extend = true
    }
  }

  found
}

pub fn is_word_char(char: Char) -> Bool {
  claim if char is 'a'..='z' | 'A'..='Z' { result }

  unicode.is_letter(char) or unicode.category(char) is :nonspacing_mark | :spacing_mark
}

pub fn is_joiner(char: Char) -> Bool { char is '\'' | '’' | '-' }

fn is_left_alone(run: Str) -> Bool {
  claim if run.bytes.any(byte => '0' <= byte <= '9') or run.contains("://") { result }
  claim every at in 0..run.size {
    if is_sign(run.bytes, at) { result }
  }

  run.bytes.any(byte => byte.is_digit())
    or run.contains("://")
    or run.has('@')
    or starts_address(run)
    or has_inner_dot(run)
    or run.chars.any(char => unicode.category(char) is :decimal_number | :other_number)
}

// An address that's only partly typed counts too, so that it isn't underlined on the way.
fn starts_address(run: Str) -> Bool {
  rest =
    unicode.split_prefix_where(run, char => not is_word_char(char)).1.first_bytes(6).lower_ascii()
  ["www.", "http:", "https:"].any(start => rest.starts_with(start))
}

// As in "example.com", and also "notes.txt" and "p.m."
fn has_inner_dot(run: Str) -> Bool {
  claim every at in 0..run.size {
    if run[at] == '.' and is_sign(run.bytes, at) { result }
  }

  var is_after_letter = false, is_after_dot = false
  for char in run.chars {
    invariant _rest.size <= run.size and _rest.bytes == run.bytes[run.size - _rest.size..]
    invariant every at in 0..run.size {
      if run[at] == '.' and is_sign(run.bytes, at) {
        run.size - _rest.size <= at + 1
          and (if run.size - _rest.size == at { is_after_letter })
          and (if run.size - _rest.size == at + 1 { is_after_dot })
      }
    }

    if is_after_dot and is_word_char(char) { return true }
    is_after_dot = is_after_letter and char == '.'
    is_after_letter = is_word_char(char)
  }

  false
}
