// A *put-back word* is what the writer had typed before an automatic correction that he undid. It
// may be two words, as "th ecat" is. This follows each one as the letter is edited in it and
// around it, so that it isn't corrected there again.
import ./capitals
import ./fresh { Fresh }
import ./letter { Span }
import ./splices { Splice, Splices }
import ./words

pub data PutBack {
  // Where the spelling is, or what's left of it while it's being changed. Once it has all gone,
  // this is empty, and is where the erasing stopped.
  span: Span,
  key: Text,
  is_whole: Bool = true,
  // How many words there were between that place and the spelling.
  words_before: Size = 0,
}

fn PutBack.is_erased(self) -> Bool { not @is_whole and @span.size() == 0 }

// Whether a whole word is still where its text is, if no edit was inside that.
pub spec fn is_carried(before: PutBack, after: PutBack, edits: [Splice]) -> Bool {
  if before.is_whole
      and before.span.start < before.span.end
      and splices.new_start(edits, before.span.start, before.span.end) is some(start) {
    after.is_whole and after.span.start == start and after.span.size() == before.span.size()
  } else {
    true
  }
}

// Takes the last first, so that each span is still where it was.
fn PutBack.follow_each(edit self, edits: Splices, starts: [Size]) {
  claim is_carried(old self, self, edits)

  spec was = self
  for at, splice in reverse edits {
    invariant if was.is_whole
        and was.span.start < was.span.end
        and splices.new_start(edits, was.span.start, was.span.end) is some(goal) {
      splices.new_start(edits[..at], was.span.start, was.span.end)
          == goal + was.span.start - @span.start
        and @is_whole
        and @span.size() == was.span.size()
        and (at == 0
          or @span == was.span
          or edits[at - 1].span.end <= min(was.span.start, @span.start))
    }

    @follow(splice, starts)
  }
}

// `starts` has the start of each word that's replaced, in order.
fn PutBack.follow(edit self, splice: Splice, starts: [Size]) {
  edited = splice.span
  if @is_erased() {
    if edited.start >= @span.start { return }

    // A word that's corrected where the erasing stopped is still before that place.
    if edited.end < @span.start or (edited.end == @span.start and not splice.text.is_empty()) {
      @move_by(splice.growth())
    } else {
      @erase_back_to(edited.start, starts)
    }
  } else if edited.end <= @span.start {
    @move_by(splice.growth())
  } else if edited.start < @span.end {
    @is_whole = false
    left = splice.around(@span)
    if left.size() > 0 { @span = left } else { @erase_back_to(edited.start, starts) }
  }
}

fn PutBack.erase_back_to(edit self, position: Size, starts: [Size]) {
  @words_before += count_before(starts, @span.start) - count_before(starts, position)
  @span = Span { start: position, end: position }
}

fn count_before(starts: [Size], position: Size) -> Int {
  starts.partition_point(start => start < position)
}

// Moves the words for edits that are about to be made to `text`. Returns whether any loses letters.
pub fn follow_all(edit put_backs: List<PutBack>, text: Str, edits: Splices) -> Bool {
  claim put_backs.size == (old put_backs).size
  claim every index in 0..put_backs.size {
    is_carried((old put_backs)[index], put_backs[index], edits)
  }

  if put_backs.is_empty() { return false }

  starts = edits.flat_map(splice => words.starts_in(text, splice.span))
  var is_any_cut = false
  for edit word in put_backs {
    size = word.span.size()
    word.follow_each(edits, starts)
    if word.span.size() < size { is_any_cut = true }
  }

  is_any_cut
}

spec fn keeps_whole_words(before: [PutBack], after: [PutBack]) -> Bool {
  after.size == before.size and every index in 0..before.size {
    if before[index].is_whole { after[index] == before[index] }
  }
}

// Makes whole the words that the edits have mended. `text` is the letter after them.
pub fn find_changed(edit put_backs: List<PutBack>, text: Str, fresh: Fresh, edits: Splices) {
  claim keeps_whole_words(old put_backs, put_backs)

  edited = splices.extent(edits)
  changed = Span { start: edited.start, end: edited.end + edits.sum(splice => splice.growth()) }
  near = widened(text, widened(text, changed))

  // Many put-back words may be in one place.
  var found = Map<(Size, Text), List<Span>>()
  for edit word in put_backs {
    if word.is_whole or word.is_erased() or not near.start <= word.span.end <= near.end { continue }

    pieces = found.get_or_insert_by((word.span.end, word.key), () => word.find_again(text))

    // Half of "th ecat" mustn't take in a word that was there beside it.
    if not pieces.is_empty()
        and pieces.all(piece => piece.overlaps(word.span) or fresh.covers(piece)) {
      word = PutBack { span: extent_of(pieces), key: word.key }
    }
  }
}

// Returns a span that overlaps each word that an edit to `text` is about to make: those that it
// writes in, or parts from what follows. Returns none if that can't bring an erased spelling back.
pub fn written_by(put_backs: [PutBack], text: Str, edits: Splices) -> Span? {
  [splice] = edits else return none
  if not put_backs.any(word => word.is_erased()) { return none }

  run = words.run_around(text, splice.span.start)
  untouched = words.words_of(text, run).last_where(word => word.end <= splice.span.start)
  Span { start: untouched?.end else run.start, end: splice.new_span().end }
}

// Makes whole the erased words that have just been written again in their places. Undo leaves
// one for each automatic correction that it goes past, so there may be thousands, and the words
// are counted just once for them all.
pub fn find_erased(edit put_backs: List<PutBack>, text: Str, fresh: Fresh, written: Span) {
  claim keeps_whole_words(old put_backs, put_backs)

  var keys = Set<Text>(), furthest = 0
  for word in put_backs {
    if word.is_erased() {
      if not keys.has(word.key) { keys.put(word.key) }
      furthest = max(furthest, word.words_before)
    }
  }

  spans = spellings_at(text, written, keys).filter(span => fresh.covers(span))
  first = spans.map(span => span.start).min() else return
  counted = Span { start: words.back_by(text, first, furthest + 1), end: written.end }
  starts = words.starts_in(text, counted)
  by_place = Map.of(spans, span => {
    ((count_before(starts, span.start), capitals.key_of(span.of(text))), span)
  })

  for edit word in put_backs {
    if word.is_erased()
        and word.span.start >= counted.start
        and by_place.get((count_before(starts, word.span.start) + word.words_before, word.key))
          is some(span)
        and word.span.start <= span.start {
      word = PutBack { span, key: word.key }
    }
  }
}

// Returns each place that overlaps the span and has one of these spellings.
fn spellings_at(text: Str, span: Span, keys: Set<Text>) -> List<Span> {
  near = words.words_near(text, widened(text, widened(text, span)))
  var found = List<Span>()
  for count in Set.of(keys.map(key => words.all_words(key).size)) {
    for first in 0..=near.size - count {
      place = extent_of(near[first..first + count])
      if place.overlaps(span) and keys.has(capitals.key_of(place.of(text))) { found.push(place) }
    }
  }

  found
}

fn extent_of(pieces: [Span]) -> Span {
  Span { start: pieces[0].start, end: pieces[pieces.size - 1].end }
}

// Takes in one more run on each side.
fn widened(text: Str, span: Span) -> Span {
  Span {
    start: words.run_around(text, max(span.start - 1, 0)).start,
    end: words.run_around(text, min(span.end + 1, text.size)).end,
  }
}

fn PutBack.move_by(edit self, bytes: Int) {
  @span = Span { start: @span.start + bytes, end: @span.end + bytes }
}

// Looks for the spelling at the end of what's left of it, and returns its pieces, if it's there. It
// may have several, as "th ecat" and "ti,e" do, and any of them may be the one at that end.
fn PutBack.find_again(self, text: Str) -> List<Span> {
  run = words.run_around(text, @span.end)
  piece = words.words_of(text, run).first_where(found => found.end >= @span.end) else return []
  near =
    words.words_near(text, Span { start: max(run.start - 1, 0), end: min(run.end + 1, text.size) })
  at = near.find(piece) else panic("a run's words are near it")
  count = words.all_words(@key).size
  for first in max(at + 1 - count, 0)..=min(at, near.size - count) {
    pieces = near[first..first + count]
    if capitals.key_of(extent_of(pieces).of(text)) == @key { return pieces }
  }

  []
}

// Whether replacing these words would change the spelling. One that has become just a part of a
// longer word doesn't count, since that's another mistake.
pub fn PutBack.is_in(self, text: Str, span: Span) -> Bool {
  @is_whole
    and max(@span.start, span.start) < min(@span.end, span.end)
    and (@span.start <= span.start or text.get(@span.start - 1) == ' ')
    and (@span.end >= span.end or text.get(@span.end) == ' ')
}

// Some of a letter's put-back words, by their positions in its list of them, which only grows.
pub type Saved = Map<Size, PutBack>

// Returns the words that an edit would change: those that it's inside, and those that it restores,
// which may have been found elsewhere since they were saved.
pub fn displaced(put_backs: [PutBack], edited: [Span], restored: Saved = Map()) -> Saved {
  claim every index, word in result { put_backs.get(index) == word }
  claim every index in 0..put_backs.size {
    if put_backs[index].is_whole and (put_backs[index].is_hit_by(edited) or restored.has(index)) {
      result.has(index)
    }
  }

  var saved = Saved()
  for index, word in put_backs {
    if not word.is_erased() and (word.is_hit_by(edited) or restored.has(index)) {
      saved[index] = word
    }
  }

  saved
}

// What's left of a spelling can be made whole from beside it, and undo has to take that back too.
fn PutBack.is_hit_by(self, edited: [Span]) -> Bool {
  reach = if @is_whole { 0 } else { @key.size }
  edited.any(span => @span.start - reach < span.end and span.start - reach < @span.end)
}

pub fn restore(edit put_backs: List<PutBack>, saved: Saved) {
  claim put_backs.size == (old put_backs).size
  claim every index in 0..put_backs.size {
    put_backs[index] == (saved.get(index) else (old put_backs)[index])
  }

  for index, word in saved {
    invariant every at in 0..put_backs.size {
      put_backs[at]
        == if saved.has(at) and not _rest.has(at) { saved[at] } else { (old put_backs)[at] }
    }

    put_backs[index] = word
  }
}
