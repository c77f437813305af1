// Changes that are made to a text all at once. Their spans are in the text as it is before any.
import ./letter { Span }

// `text` in place of `span`.
pub data Splice { span: Span, text: Text }

pub fn Splice.growth(self) -> Int { @text.size - @span.size() }

// Where its text is once it's put in, if nothing before it has changed.
pub fn Splice.new_span(self) -> Span { Span { start: @span.start, end: @span.start + @text.size } }

// There's at least one, and they're in order and don't overlap.
pub type Splices = List<Splice>
  where it.size > 0 and every at in 1..it.size { it[at - 1].span.end <= it[at].span.start }

// The text once they're made.
pub spec fn applied(splices: [Splice], text: [u8]) -> [u8] {
  last = splices.last() else return text
  if last.span.end > text.size { return text }

  applied(splices[..splices.size - 1], text[..last.span.start])
    + last.text.bytes
    + text[last.span.end..]
}

// Where a word starts once they're made, or none if one of them is inside it.
pub spec fn new_start(splices: [Splice], word: Span) -> Int? {
  last = splices.last() else return word.start
  start = try new_start(splices[..splices.size - 1], word)
  if word.end <= last.span.start { return start }

  if last.span.end <= word.start { start + last.growth() } else { none }
}

// From the start of the first to the end of the last.
pub fn extent(splices: Splices) -> Span {
  Span { start: splices[0].span.start, end: splices[splices.size - 1].span.end }
}

// The rest of the text is moved just once, however many there are.
pub fn apply(splices: Splices, edit text: Text) {
  claim text.bytes == applied(splices, (old text).bytes)

  whole = extent(splices)
  var middle = "", done = whole.start
  for splice in splices {
    middle.add(text[done..splice.span.start])
    middle.add(splice.text)
    done = splice.span.end
  }

  text.replace_range(whole.start, whole.end, middle)
}

// Returns those that would give `text` back once these are made.
pub fn inverse(splices: Splices, text: Str) -> Splices {
  var back = List<Splice>(), growth = 0
  back.reserve(splices.size)  // Every step keeps one of these, and most have one item.
  for splice in splices {
    start = splice.span.start + growth
    back.push(Splice {
      span: Span { start, end: start + splice.text.size },
      text: splice.span.of(text),
    })

    growth += splice.growth()
  }

  back
}

// Returns where a position is once they're made. One that's inside a span goes to its new end.
pub fn follow(splices: Splices, position: Size) -> Size {
  var moved = position
  for splice in reverse splices {
    if splice.span.start < moved { moved = max(moved, splice.span.end) + splice.growth() }
  }

  moved
}
