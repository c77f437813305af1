// Rule 3 in its own words, for claims to use. It shares nothing with addresses.stet, which has the
// code that keeps the rule.
import ./letter { Span }

// Whether a byte shows that it's in a number or an address: a digit, an @, the start of "://", or a
// dot between two letters.
pub spec fn is_sign(text: [u8], at: Int) -> Bool {
  0 <= at < text.size
    and (text[at] is '0'..='9' | '@'
      or (at + 2 < text.size and text[at] == ':' and text[at + 1] == '/' and text[at + 2] == '/')
      or (0 < at < text.size - 1
        and text[at] == '.'
        and text[at - 1] is 'a'..='z' | 'A'..='Z'
        and text[at + 1] is 'a'..='z' | 'A'..='Z'))
}

// Whether a byte is a blank, or either byte of a no-break space.
pub spec fn ends_address(text: [u8], at: Int) -> Bool {
  0 <= at < text.size
    and (text[at] is ' ' | '\t' | '\n' | '\r'
      or (at + 1 < text.size and text[at] == 0xc2 and text[at + 1] == 0xa0)
      or (at > 0 and text[at - 1] == 0xc2 and text[at] == 0xa0))
}

// Whether one address could go all the way from `start` to `end`.
pub spec fn is_unbroken(text: [u8], start: Int, end: Int) -> Bool {
  every at in max(start, 0)..min(end, text.size) { not ends_address(text, at) }
}

// Whether no address could go on past either end of the span.
pub spec fn is_set_apart(text: [u8], span: Span) -> Bool {
  span.end <= text.size
    and (span.start == 0 or ends_address(text, span.start - 1))
    and (span.end == text.size or ends_address(text, span.end))
}

// Whether a span is clear of every address and word with digits: it has no sign of one, and none
// could reach it from a sign on either side.
pub spec fn spares_addresses(text: [u8], span: Span) -> Bool {
  every at in 0..text.size {
    if is_sign(text, at) {
      (at < span.start and not is_unbroken(text, at, span.start))
        or (at >= span.end and not is_unbroken(text, span.end, at))
    }
  }
}
