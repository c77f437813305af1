// Finds the words whose spelling is checked. A word is made of letters and their accents, with
// single apostrophes or hyphens between them, and any soft hyphens.
//
// Words are found a *run* at a time. That's the text between two blanks, such as "(well-known)," or
// "https://example.com/a", and it takes a whole run to tell whether a word is in an address.
import unicode
import ./address_rule { is_set_apart, is_sign, is_unbroken, spares_addresses }
import ./addresses
import ./hyphens
import ./letter { Span }

pub fn is_blank(byte: u8) -> Bool { byte is ' ' | '\t' | '\n' | '\r' }

spec fn is_run(text: [u8], run: Span) -> Bool {
  run.end <= text.size
    and (run.start == 0 or text[run.start - 1] is ' ' | '\t' | '\n' | '\r')
    and (run.end == text.size or text[run.end] is ' ' | '\t' | '\n' | '\r')
}

// Returns the run that touches a position. It's empty if there are blanks on both sides.
pub fn run_around(text: Str, position: Size) -> Span {
  require position <= text.size
  claim is_run(text.bytes, result) and result.start <= position <= result.end

  var start = position, end = position
  while start > 0 and not is_blank(text[start - 1]) { start -= 1 }
  while end < text.size and not is_blank(text[end]) { end += 1 }
  Span { start, end }
}

// Returns, in order, the words of every run that touches the span.
pub fn words_near(text: Str, span: Span) -> List<Span> {
  require span.end <= text.size
  claim every word in result { spares_addresses(text.bytes, word) }

  var found = List<Span>(), position = span.start
  while position <= span.end {
    run = run_around(text, position)
    found.append(words_of(text, run))
    position = run.end + 1
  }

  found
}

pub fn all_words(text: Str) -> List<Span> {
  claim every word in result { spares_addresses(text.bytes, word) }

  words_near(text, Span { start: 0, end: text.size })
}

pub fn words_of(text: Str, run: Span) -> List<Span> {
  claim every word in result { run.start <= word.start < word.end <= run.end }
  claim if is_set_apart(text.bytes, run) {
    every word in result { spares_addresses(text.bytes, word) }
  }

  var found = List<Span>()
  for span in addresses.leave_out(text, run) { add_words(edit found, text, span) }
  found
}

// The span has to be clear of addresses.
fn add_words(edit found: List<Span>, text: Str, span: Span) {
  claim every word in found {
    (old found).has(word) or span.start <= word.start < word.end <= span.end
  }

  var can_extend = false, is_in_word = false, end = span.start
  for char in span.of(text).chars {
    invariant if can_extend or is_in_word {
      found.last() is some(word) and span.start <= word.start < word.end <= end
    }

    start = end
    end += char.utf8_size()
    if char == hyphens.soft { continue }

    if not is_word_char(char) {
      can_extend = is_in_word and is_joiner(char)
    } else if can_extend {
      found[found.size - 1].end = end
    } else if unicode.is_letter(char) {
      found.push(Span { start, end })
      can_extend = true
    }

    is_in_word = can_extend and not is_joiner(char)
  }
}

pub fn is_word_char(char: Char) -> Bool {
  claim if char is 'a'..='z' | 'A'..='Z' { result }

  unicode.is_letter(char) or unicode.category(char) is :nonspacing_mark | :spacing_mark
}

pub fn is_joiner(char: Char) -> Bool { char is '\'' | '’' or hyphens.is_hyphen(char) }

// Returns where the soft hyphens at a position end, which is that position if there are none.
pub fn skip_soft_hyphens(text: [u8], position: Size) -> Size {
  claim result >= position and is_unbroken(text, position, result)
  claim every at in position..result { not is_sign(text, at) }

  var end = position
  while text.get(end) == 0xc2 and text.get(end + 1) == 0xad { end += 2 }
  end
}

// Whether a letter that came after a word and then this text would be a part of that word.
pub fn may_go_on_after(text: Str) -> Bool {
  var rest = text[skip_soft_hyphens(text, 0)..]
  char = rest.next_char() else return true
  is_joiner(char) and skip_soft_hyphens(rest, 0) == rest.size
}
