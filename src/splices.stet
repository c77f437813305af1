// Changes that are made to a text all at once. Their spans are in the text as it is before any.
import ./letter { Span }

// `text` in place of `span`.
pub data Splice { span: Span, text: Text }

pub fn Splice.growth(self) -> Int { @text.size - @span.size() }

// Where its text is once it's put in, if nothing before it has changed.
pub fn Splice.new_span(self) -> Span { Span { start: @span.start, end: @span.start + @text.size } }

// Where a span that it touches is once it's made, taking in its text.
pub fn Splice.around(self, span: Span) -> Span {
  Span { start: min(span.start, @span.start), end: max(span.end, @span.end) + @growth() }
}

// There's at least one, and they're in order and don't overlap.
pub type Splices = List<Splice>
  where it.size > 0 and every at in 1..it.size { it[at - 1].span.end <= it[at].span.start }

// The text once they're made.
pub spec fn applied(splices: [Splice], text: [u8]) -> [u8] {
  last = splices.last() else return text
  if last.span.end > text.size { return text }

  applied(splices[..splices.size - 1], text[..last.span.start])
    + last.text.bytes
    + text[last.span.end..]
}

// Where a word starts once they're made, or none if one of them is inside it.
pub spec fn new_start(splices: [Splice], start: Int, end: Int) -> Int? {
  claim (result is none)
    == any splice in splices { start < splice.span.end and splice.span.start < end }

  last = splices.last() else return start
  moved = try new_start(splices[..splices.size - 1], start, end)
  if end <= last.span.start { return moved }

  if last.span.end <= start { moved + last.growth() } else { none }
}

// Whether `back` returns every word that `splices` only move to where it was.
pub spec fn moves_back(back: [Splice], splices: [Splice]) -> Bool {
  every start: Int, end: Int {
    if start < end and new_start(splices, start, end) is some(moved) {
      new_start(back, moved, moved + end - start) == start
    }
  }
}

// From the start of the first to the end of the last.
pub fn extent(splices: Splices) -> Span {
  Span { start: splices[0].span.start, end: splices[splices.size - 1].span.end }
}

// The same, once they're made.
pub fn new_extent(splices: Splices) -> Span {
  before = extent(splices)
  Span { start: before.start, end: before.end + splices.sum(splice => splice.growth()) }
}

// The rest of the text is moved just once, however many there are.
pub fn apply(splices: Splices, edit text: Text) {
  require every splice in splices { splice.span.end <= text.size }
  claim text.bytes == applied(splices, (old text).bytes)

  whole = extent(splices)
  var middle = "", done = whole.start
  for at, splice in splices {
    invariant done == if at == 0 { whole.start } else { splices[at - 1].span.end }
    invariant text.bytes[..whole.start] + middle.bytes == applied(splices[..at], text.bytes[..done])

    middle.add(text[done..splice.span.start])
    middle.add(splice.text)
    done = splice.span.end
  }

  text.replace_range(whole.start, whole.end, middle)
}

// Returns those that would give `text` back once these are made.
pub fn inverse(splices: Splices, text: Str) -> Splices {
  require every splice in splices { splice.span.end <= text.size }
  claim applied(result, applied(splices, text.bytes)) == text.bytes
  claim moves_back(result, splices)
  claim result.size == splices.size
  claim result[0].span == splices[0].new_span()
  claim result[0].text.bytes == text.bytes[splices[0].span.start..splices[0].span.end]

  var back = List<Splice>(), growth = 0
  back.reserve(splices.size)  // Every step keeps one of these, and most have one item.
  spec var done = 0
  for at, splice in splices {
    invariant done == if at == 0 { 0 } else { splices[at - 1].span.end }
    invariant if at > 0 { back[at - 1].span.end == done + growth }
    invariant applied(splices[..at], text.bytes[..done]).size == done + growth
    invariant applied(back, applied(splices[..at], text.bytes[..done])) == text.bytes[..done]
    invariant if at > 0 {
      back[0].text.bytes == text.bytes[splices[0].span.start..splices[0].span.end]
    }

    // This is what gives `moves_back` at the end.
    invariant mirrors(back, splices[..at], done, growth)

    start = splice.span.start + growth
    back.push(Splice {
      span: Span { start, end: start + splice.text.size },
      text: splice.span.of(text),
    })

    proof mirrors_next(back, splices, at, done, growth)
    growth += splice.growth()
    spec done = splice.span.end
  }

  back
}

// Returns where the cursor is once they're made.
pub fn follow(splices: Splices, cursor: Size) -> Size {
  claim if splices is [only] { result == only.follow(cursor) }

  var moved = cursor
  for splice in reverse splices { moved = splice.follow(moved) }

  moved
}

// A cursor that's before or after the span keeps its place in the text. One that's inside it, or at
// an empty span, goes to the end of the new text.
pub fn Splice.follow(self, cursor: Size) -> Size {
  if cursor <= @span.start and cursor < @span.end { return cursor }
  max(cursor, @span.end) + @growth()
}

// Every byte that's in none of the spans is still there, and nothing is added but their texts.
pub proof fn other_bytes_stay(splices: [Splice], text: [u8], at: Int) {
  require every later in 1..splices.size {
    splices[later - 1].span.end <= splices[later].span.start
  }

  require if splices.last() is some(last) { last.span.end <= text.size }
  claim applied(splices, text).size == text.size + splices.sum(splice => splice.growth())
  claim if 0 <= at < text.size and new_start(splices, at, at + 1) is some(moved) {
    applied(splices, text).get(moved) == text[at]
  }

  if splices.last() is some(last) {
    other_bytes_stay(splices[..splices.size - 1], text[..last.span.start], at)
    if last.span.end <= at { moves_later_word(splices, at, at + 1) }
  }
}

proof fn moves_later_word(splices: [Splice], start: Int, end: Int) {
  require start < end, every splice in splices { splice.span.end <= start }
  claim new_start(splices, start, end) == start + splices.sum(splice => splice.growth())

  if splices.size > 0 { moves_later_word(splices[..splices.size - 1], start, end) }
}

// What `moves_back` needs of the splices so far, which end at `done` and add `growth` bytes.
spec fn mirrors(back: [Splice], splices: [Splice], done: Int, growth: Int) -> Bool {
  back.sum(splice => splice.growth()) == -growth
    and (every splice in back { splice.span.end <= done + growth })
    and every start: Int, end: Int {
      if start < end and new_start(splices, start, end) is some(moved) {
        new_start(back, moved, moved + end - start) == start
          and (if done <= start { moved == start + growth })
          and moved + end - start <= max(end, done) + growth
      }
    }
}

proof fn mirrors_next(back: [Splice], splices: [Splice], at: Int, done: Int, growth: Int) {
  require 0 <= at < splices.size, back.size == at + 1, done <= splices[at].span.start
  require mirrors(back[..at], splices[..at], done, growth)
  require back[at].span.start == splices[at].span.start + growth
  require back[at].span.size() == splices[at].text.size
  require back[at].text.size == splices[at].span.size()
  claim mirrors(back, splices[..at + 1], splices[at].span.end, growth + splices[at].growth())

  prove every start: Int, end: Int {
    if start < end and new_start(splices[..at + 1], start, end) is some(moved) {
      new_start(back, moved, moved + end - start) == start
    }
  } by {
    if splices[at].span.end <= start < end {
      moved = start + growth + splices[at].growth()
      moves_later_word(back[..at], moved, moved + end - start)
    }
  }
}
