// Finds the addresses and the words with digits, which are never checked. Each goes as far as a
// blank or a no-break space on either side, so it takes in its punctuation.
import unicode
import ./address_rule { ends_address, is_set_apart, is_sign, spares_addresses }
import ./hyphens
import ./letter { Span }
import ./words { is_word_char }

const no_break_space = "\u{a0}"

// Returns, in order, what's left of a run without them.
pub fn leave_out(text: Str, run: Span) -> List<Span> {
  claim every span in result { run.start <= span.start and span.end <= run.end }
  claim every span in result { not has_any(span.of(text)) }
  claim if is_set_apart(text.bytes, run) {
    every span in result { spares_addresses(text.bytes, span) }
  }

  var left = List<Span>(), start = run.start
  while start <= run.end {
    invariant start >= run.start
    invariant if is_set_apart(text.bytes, run) {
      (start == 0 or start > run.end or ends_address(text.bytes, start - 1))
        and every span in left { spares_addresses(text.bytes, span) }
    }

    end = start + (text[start..run.end].find_bytes(no_break_space) else run.end - start)
    prove end == run.end or (ends_address(text.bytes, end) and ends_address(text.bytes, end + 1))
    if not has_any(text[start..end]) { left.push(Span { start, end }) }
    start = end + no_break_space.size
  }

  left
}

// Whether there's an address or a digit anywhere in the text.
pub fn has_any(text: Str) -> Bool {
  claim if text.bytes.any(byte => '0' <= byte <= '9') or text.contains("://") { result }
  claim every at in 0..text.size {
    if is_sign(text.bytes, at) { result }
  }

  text.bytes.any(byte => byte.is_digit())
    or text.contains("://")
    or text.has('@')
    or starts_address(text)
    or has_inner_dot(text)
    or text.chars.any(char => unicode.category(char) is :decimal_number | :other_number)
}

// An address that's only partly typed counts too, so that it isn't underlined on the way.
fn starts_address(text: Str) -> Bool {
  word = unicode.split_prefix_where(text, char => not is_word_char(char)).1
  rest = hyphens.plain(word).first_bytes(6).lower_ascii()
  ["www.", "http:", "https:"].any(start => rest.starts_with(start))
}

// As in "example.com", and also "notes.txt" and "p.m."
fn has_inner_dot(text: Str) -> Bool {
  claim every at in 0..text.size {
    if text[at] == '.' and is_sign(text.bytes, at) { result }
  }

  var is_after_letter = false, is_after_dot = false
  for char in text.chars {
    invariant _rest.size <= text.size and _rest.bytes == text.bytes[text.size - _rest.size..]
    invariant every at in 0..text.size {
      if text[at] == '.' and is_sign(text.bytes, at) {
        text.size - _rest.size <= at + 1
          and (if text.size - _rest.size == at { is_after_letter })
          and (if text.size - _rest.size == at + 1 { is_after_dot })
      }
    }

    if char == hyphens.soft { continue }
    if is_after_dot and is_word_char(char) { return true }
    is_after_dot = is_after_letter and char == '.'
    is_after_letter = is_word_char(char)
  }

  false
}
