// Looks for a put-back word's spelling near an edit. put_back.stet decides whether what's found is
// that word.
import ./letter { Span }
import ./splices { Splice }
import ./typography
import ./words

// The words that a spelling is made of. "th ecat" and "ti,e" each have two.
pub type Pieces = List<Span>

pub fn extent_of(pieces: [Span]) -> Span {
  Span { start: pieces[0].start, end: pieces[pieces.size - 1].end }
}

// Returns each place that overlaps the span and has one of these spellings. Those with one spelling
// are in order.
pub fn spellings_at(text: Str, span: Span, keys: Set<Text>) -> List<Pieces> {
  near = words.words_near(text, with_neighbors(text, span))
  var found = List<Pieces>()
  for count in Set.of(keys.map(key => words.all_words(key).size)) {
    for first in 0..=near.size - count {
      pieces = near[first..first + count]
      place = extent_of(pieces)
      if place.overlaps(span) and keys.has(typography.key_of(place.of(text))) { found.push(pieces) }
    }
  }

  found
}

// Looks for a changed word's spelling at the end of what's left of it. Any of its pieces may be the
// one at that end.
pub fn spelling_at_end(text: Str, left: Span, key: Str) -> Pieces? {
  run = words.run_around(text, left.end)
  last = try words.words_of(text, run).first_where(piece => piece.end >= left.end)
  spellings_at(text, last, Set.of([copy key])).first()
}

// Returns the span's own runs and one more on each side. A put-back word has at most one space in
// it, so this has all of any that touches the span.
pub fn with_neighbors(text: Str, span: Span) -> Span {
  start = words.run_around(text, span.start).start
  end = words.run_around(text, span.end).end
  Span {
    start: words.run_around(text, max(start - 1, 0)).start,
    end: words.run_around(text, min(end + 1, text.size)).end,
  }
}

// Returns a span that overlaps each word that an edit to `text` is about to make: those that it
// writes in, or parts from what follows.
pub fn written_by(text: Str, splice: Splice) -> Span {
  run = words.run_around(text, splice.span.start)
  untouched = words.words_of(text, run).last_where(word => word.end <= splice.span.start)
  Span { start: untouched?.end else run.start, end: splice.new_span().end }
}
