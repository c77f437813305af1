// Finds the words whose spelling is checked.
//
// A *run* is the text between two blanks, such as "(well-known)," or "https://example.com/a". A run
// that has a digit or looks like an address is left alone, as far as any no-break space in it.
import unicode
import ./hyphens
import ./letter { Span }

const no_break_space = "\u{a0}"

pub fn is_blank(byte: u8) -> Bool { byte is ' ' | '\t' | '\n' | '\r' }

// Whether a byte shows that it's in a number or an address: a digit, an @, the start of "://", or a
// dot between two letters. This is rule 3 in its own words, so it uses none of the code below.
pub spec fn is_sign(text: [u8], at: Int) -> Bool {
  0 <= at < text.size
    and (text[at] is '0'..='9' | '@'
      or (at + 2 < text.size and text[at] == ':' and text[at + 1] == '/' and text[at + 2] == '/')
      or (0 < at < text.size - 1
        and text[at] == '.'
        and text[at - 1] is 'a'..='z' | 'A'..='Z'
        and text[at + 1] is 'a'..='z' | 'A'..='Z'))
}

// Whether a byte is one that ends an address: a blank, or either byte of a no-break space.
spec fn is_gap(text: [u8], at: Int) -> Bool {
  0 <= at < text.size
    and (text[at] is ' ' | '\t' | '\n' | '\r'
      or (at + 1 < text.size and text[at] == 0xc2 and text[at + 1] == 0xa0)
      or (at > 0 and text[at - 1] == 0xc2 and text[at] == 0xa0))
}

pub spec fn has_no_gap(text: [u8], start: Int, end: Int) -> Bool {
  every at in max(start, 0)..min(end, text.size) { not is_gap(text, at) }
}

// Whether a span is clear of every address and word with digits: it has no sign of one, and there's
// a gap between it and each sign on either side.
pub spec fn spares_addresses(text: [u8], span: Span) -> Bool {
  every at in 0..text.size {
    if is_sign(text, at) {
      (at < span.start and not has_no_gap(text, at, span.start))
        or (at >= span.end and not has_no_gap(text, span.end, at))
    }
  }
}

spec fn is_between_gaps(text: [u8], span: Span) -> Bool {
  span.end <= text.size
    and (span.start == 0 or is_gap(text, span.start - 1))
    and (span.end == text.size or is_gap(text, span.end))
}

// Returns the run that touches a position. It's empty if there are blanks on both sides.
pub fn run_around(text: Str, position: Size) -> Span {
  require position <= text.size
  claim is_between_gaps(text.bytes, result) and result.start <= position <= result.end

  var start = position, end = position
  while start > 0 and not is_blank(text[start - 1]) { start -= 1 }
  while end < text.size and not is_blank(text[end]) { end += 1 }
  Span { start, end }
}

// Returns, in order, the words of every run that touches the span.
pub fn words_near(text: Str, span: Span) -> List<Span> {
  require span.end <= text.size
  claim every word in result { spares_addresses(text.bytes, word) }

  var found = List<Span>(), position = span.start
  while position <= span.end {
    run = run_around(text, position)
    found.append(words_of(text, run))
    position = run.end + 1
  }

  found
}

pub fn all_words(text: Str) -> List<Span> {
  claim every word in result { spares_addresses(text.bytes, word) }

  words_near(text, Span { start: 0, end: text.size })
}

pub fn words_of(text: Str, run: Span) -> List<Span> {
  claim every word in result { run.start <= word.start < word.end <= run.end }
  claim if is_between_gaps(text.bytes, run) {
    every word in result { spares_addresses(text.bytes, word) }
  }

  var found = List<Span>(), start = run.start
  while start <= run.end {
    invariant start >= run.start
    invariant if is_between_gaps(text.bytes, run) {
      (start == 0 or start > run.end or is_gap(text.bytes, start - 1))
        and every word in found { spares_addresses(text.bytes, word) }
    }

    end = start + (text[start..run.end].find_bytes(no_break_space) else run.end - start)
    prove end == run.end or (is_gap(text.bytes, end) and is_gap(text.bytes, end + 1))
    found.append(words_of_part(text, Span { start, end }))
    start = end + no_break_space.size
  }

  found
}

// A word is made of letters and their marks, with single apostrophes or hyphens between them, and
// any soft hyphens.
fn words_of_part(text: Str, part: Span) -> List<Span> {
  claim if is_left_alone(part.of(text)) { result.is_empty() }
  claim every word in result { part.start <= word.start < word.end <= part.end }
  claim if is_between_gaps(text.bytes, part) {
    every word in result { spares_addresses(text.bytes, word) }
  }

  var found = List<Span>()
  if is_left_alone(part.of(text)) { return found }

  var can_extend = false, is_in_word = false, end = part.start
  for char in part.of(text).chars {
    invariant every word in found { part.start <= word.start < word.end <= end }

    start = end
    end += char.utf8_size()
    if char == hyphens.soft { continue }

    if not is_word_char(char) {
      can_extend = is_in_word and is_joiner(char)
    } else if can_extend {
      found[found.size - 1].end = end
    } else if unicode.is_letter(char) {
      found.push(Span { start, end })
      can_extend = true
    }

    is_in_word = can_extend and not is_joiner(char)
  }

  found
}

pub fn is_word_char(char: Char) -> Bool {
  claim if char is 'a'..='z' | 'A'..='Z' { result }

  unicode.is_letter(char) or unicode.category(char) is :nonspacing_mark | :spacing_mark
}

pub fn is_joiner(char: Char) -> Bool { char is '\'' | '’' or hyphens.is_hyphen(char) }

// Returns where the soft hyphens at a position end, which is that position if there are none.
pub fn skip_soft_hyphens(text: [u8], position: Size) -> Size {
  claim result >= position and has_no_gap(text, position, result)
  claim every at in position..result { not is_sign(text, at) }

  var end = position
  while text.get(end) == 0xc2 and text.get(end + 1) == 0xad { end += 2 }
  end
}

// Whether a letter that came after a word and then this text would be a part of that word.
pub fn may_go_on_after(text: Str) -> Bool {
  var rest = text[skip_soft_hyphens(text, 0)..]
  char = rest.next_char() else return true
  is_joiner(char) and skip_soft_hyphens(rest, 0) == rest.size
}

pub fn is_left_alone(run: Str) -> Bool {
  claim if run.bytes.any(byte => '0' <= byte <= '9') or run.contains("://") { result }
  claim every at in 0..run.size {
    if is_sign(run.bytes, at) { result }
  }

  run.bytes.any(byte => byte.is_digit())
    or run.contains("://")
    or run.has('@')
    or starts_address(run)
    or has_inner_dot(run)
    or run.chars.any(char => unicode.category(char) is :decimal_number | :other_number)
}

// An address that's only partly typed counts too, so that it isn't underlined on the way.
fn starts_address(run: Str) -> Bool {
  word = unicode.split_prefix_where(run, char => not is_word_char(char)).1
  rest = hyphens.plain(word).first_bytes(6).lower_ascii()
  ["www.", "http:", "https:"].any(start => rest.starts_with(start))
}

// As in "example.com", and also "notes.txt" and "p.m."
fn has_inner_dot(run: Str) -> Bool {
  claim every at in 0..run.size {
    if run[at] == '.' and is_sign(run.bytes, at) { result }
  }

  var is_after_letter = false, is_after_dot = false
  for char in run.chars {
    invariant _rest.size <= run.size and _rest.bytes == run.bytes[run.size - _rest.size..]
    invariant every at in 0..run.size {
      if run[at] == '.' and is_sign(run.bytes, at) {
        run.size - _rest.size <= at + 1
          and (if run.size - _rest.size == at { is_after_letter })
          and (if run.size - _rest.size == at + 1 { is_after_dot })
      }
    }

    if char == hyphens.soft { continue }
    if is_after_dot and is_word_char(char) { return true }
    is_after_dot = is_after_letter and char == '.'
    is_after_letter = is_word_char(char)
  }

  false
}
