// Which places in a letter may be corrected without the writer looking at each, as they are by an
// automatic correction or by Ctrl-A.
import ./address_rule { spares_addresses }
import ./letter { Letter, Span }
import ./letter_words
import ./personal { Correction }
import ./speller { Speller }
import ./splices { Splice, Splices }
import ./suggestions { Suggestion }
import ./typography

// Returns the change to make to a place. There's none for one that was put back, or one that's
// accepted with the capitals that it has, as a name may be. `correction_for` may be slow, so it's
// only asked about the other places.
pub fn change_at(
  speller: Speller,
  letter: Letter,
  span: Span,
  correction_for: nonblocking fn(Str) -> Correction?,
) -> Suggestion? {
  claim if result is some(change) {
    change.span == span
      and not speller.accepts_phrase(span.of(letter.text))
      and not letter.is_put_back(span)
      and typography.key_of(change.text) == typography.key_of(change.correction.fix)
      and speller.accepts_phrase(change.text)
  }

  typed = span.of(letter.text)
  if speller.accepts_phrase(typed) or letter.is_put_back(span) { return none }

  change = try suggestions.recalled(speller, letter.text, span, try correction_for(typed))
  if speller.accepts_phrase(change.text) { change } else { none }
}

// Returns the choice, and the same correction for every other place that has its mistake.
pub fn of_choice(speller: Speller, letter: Letter, choice: Suggestion) -> Splices {
  claim any place in result { place.span == choice.span and place.text == choice.text }

  // Each of the others is that mistake, where it's misspelled, isn't in an address and wasn't put
  // back. It gets the correction's words, and they're accepted.
  claim every place in result {
    (place.span == choice.span and place.text == choice.text)
      or (typography.key_of(place.span.of(letter.text))
          == typography.key_of(choice.span.of(letter.text))
        and not speller.accepts_phrase(place.span.of(letter.text))
        and spares_addresses(letter.text.bytes, place.span)
        and not letter.is_put_back(place.span)
        and typography.key_of(place.text) == typography.key_of(choice.correction.fix)
        and speller.accepts_phrase(place.text))
  }

  spans = spans_like(speller, letter.text, choice.span)
  earlier = spans.filter(span => span.end <= choice.span.start)
  later = spans.filter(span => span.start >= choice.span.end)
  corrected(speller, letter, earlier, choice.correction)
    + [Splice { span: choice.span, text: choice.text }]
    + corrected(speller, letter, later, choice.correction)
}

// Returns, in order, each word or pair of words that's spelled as the mistake is.
fn spans_like(speller: Speller, text: Str, mistake: Span) -> List<Span> {
  claim every span in result {
    spares_addresses(text.bytes, span)
      and typography.key_of(span.of(text)) == typography.key_of(mistake.of(text))
  }

  key = typography.key_of(mistake.of(text))
  spans = if key.has(' ') {
    letter_words.all_pairs(speller, text)
  } else {
    letter_words.all(speller, text)
  }

  spans.filter(span => typography.key_of(span.of(text)) == key)
}

// Where two spans overlap, the earlier is corrected.
fn corrected(
  speller: Speller,
  letter: Letter,
  spans: [Span],
  correction: Correction,
) -> List<Splice> {
  claim every place in result {
    spans.has(place.span) and fix_for(speller, letter, place.span, correction) == place.text
  }

  var found = List<Splice>()
  for span in spans {
    if found.last() is some(previous) and span.start < previous.span.end { continue }

    if fix_for(speller, letter, span, correction) is some(text) {
      found.push(Splice { span, text })
    }
  }

  found
}

fn fix_for(speller: Speller, letter: Letter, span: Span, correction: Correction) -> Text? {
  change_at(speller, letter, span, _ => correction)?.text
}
