// A *put-back word* is what the writer had typed before an automatic correction that he undid. It
// may be two words, as "th ecat" is. This follows each one as the letter is edited in it and
// around it, so that it isn't corrected there again.
import ./fresh { Fresh }
import ./letter { Span }
import ./spelling_search {
  Pieces, extent_of, spelling_at_end, spellings_at, with_neighbors, written_by,
}
import ./splices { Splice, Splices }
import ./typography
import ./word_counts { count_before, count_between }

// `key` is its spelling, as `typography.key_of` gives it.
pub data PutBack { key: Text, state: State }

pub type State =
  // It's in the letter, and is left alone there.
  | whole(Span)
  // An edit was inside it. The span has what's left of it, and whatever was written in it.
  | changed(Span)
  // None of it is left. `at` is where the erasing stopped, and `words_before` is how many words
  // there were from there to this one.
  | erased(at: Size, words_before: Size)

// Where it is, or what's left of it.
fn PutBack.span(self) -> Span? {
  match @state {
    :whole(span) | :changed(span) => span
    :erased(_, _) => none
  }
}

fn PutBack.bytes_left(self) -> Size { @span()?.size() else 0 }

// Whether replacing the words in a span would change this one. If it has become just a part of a
// longer word, it doesn't count, since that's another mistake.
pub fn PutBack.is_in(self, text: Str, span: Span) -> Bool {
  @state is :whole(own)
    and max(own.start, span.start) < min(own.end, span.end)
    and (own.start <= span.start or text.get(own.start - 1) == ' ')
    and (own.end >= span.end or text.get(own.end) == ' ')
}

fn PutBack.is_hit_by(self, edited: [Span]) -> Bool {
  own = @span() else return false

  // A changed word can be made whole by an edit beside what's left of it, and undo has to take
  // that back too. The letters that it lacks go no further from there than its spelling is long.
  reach = if @state is :changed(_) { @key.size } else { 0 }
  edited.any(span => own.start - reach < span.end and span.start - reach < own.end)
}

// Whether a whole word is still where its text is, if no edit was inside that.
pub spec fn is_carried(before: PutBack, after: PutBack, edits: [Splice]) -> Bool {
  if before.state is :whole(was)
      and was.start < was.end
      and splices.new_start(edits, was.start, was.end) is some(start) {
    after.state is :whole(now) and now.start == start and now.size() == was.size()
  } else {
    true
  }
}

// Takes the last first, so that each span is still where it was.
fn PutBack.follow_each(edit self, edits: Splices, starts: [Size]) {
  claim is_carried(old self, self, edits)

  spec before = @state
  for at, splice in reverse edits {
    invariant if before is :whole(was)
        and was.start < was.end
        and splices.new_start(edits, was.start, was.end) is some(goal) {
      @state is :whole(now)
        and splices.new_start(edits[..at], was.start, was.end) == goal + was.start - now.start
        and now.size() == was.size()
        and (at == 0 or now == was or edits[at - 1].span.end <= min(was.start, now.start))
    }

    @state = @state.after(splice, starts)
  }
}

// `starts` has the start of each word that's replaced, in order.
fn State.after(self, splice: Splice, starts: [Size]) -> State {
  edited = splice.span
  match self {
    :whole(span) | :changed(span) => {
      if edited.end <= span.start { return @moved_by(splice.growth()) }
      if edited.start >= span.end { return self }

      left = splice.around(span)
      if left.size() > 0 { return :changed(left) }
      :erased(edited.start, count_between(starts, edited.start, span.start))
    }
    :erased(at, words_before) => {
      if edited.start >= at { return self }

      // A word that's corrected where the erasing stopped is still before that place.
      if edited.end < at or (edited.end == at and not splice.text.is_empty()) {
        return @moved_by(splice.growth())
      }

      :erased(edited.start, words_before + count_between(starts, edited.start, at))
    }
  }
}

fn State.moved_by(self, bytes: Int) -> State {
  match self {
    :whole(span) => :whole(span.moved_by(bytes))
    :changed(span) => :changed(span.moved_by(bytes))
    :erased(at, words_before) => :erased(at + bytes, words_before)
  }
}

// All the put-back words of a letter.
pub type PutBacks {
  // This only grows, so a step can save a word by its index.
  pub readonly all: List<PutBack> = [],
  // What has been written since one of them last lost any of its letters. Only that can stand in
  // for what a word has lost, or another that was in the letter already would be spared.
  fresh: Fresh = Fresh.new(),
}

pub fn PutBacks.new() -> PutBacks { PutBacks {} }

pub fn PutBacks.add(edit self, span: Span, typed: Str) {
  @all.push(PutBack { key: typography.key_of(typed), state: :whole(span) })
}

// Where some edits may have made words whole again, in the text as it is after them.
pub type Search {
  // From the first edit to the last.
  edited: Span,
  // Where an erased word may have been written again.
  written: Span?,
}

// Following some edits takes two calls. This one needs the text from before them, to count the
// words that they erase. Once they're made, `find_again` takes its result and the new text.
// `is_new` is false for undo and redo, which write nothing new.
pub fn PutBacks.follow(edit self, text: Str, edits: Splices, is_new: Bool) -> Search {
  claim @all.size == (old @all).size
  claim every index in 0..@all.size { is_carried((old @all)[index], @all[index], edits) }

  can_find_erased = is_new and @all.any(word => word.state is :erased(_, _))
  is_any_cut = follow_all(edit @all, text, edits)
  if is_any_cut { @fresh = Fresh.new() }
  for splice in reverse edits { @fresh.follow(splice, is_new) }

  Search {
    edited: splices.new_extent(edits),
    written: if can_find_erased and edits is [splice] { written_by(text, splice) } else { none },
  }
}

// Moves the words for edits that are about to be made to `text`. Returns whether any loses letters.
fn follow_all(edit put_backs: List<PutBack>, text: Str, edits: Splices) -> Bool {
  claim put_backs.size == (old put_backs).size
  claim every index in 0..put_backs.size {
    is_carried((old put_backs)[index], put_backs[index], edits)
  }

  if put_backs.is_empty() { return false }

  starts = edits.flat_map(splice => word_counts.starts_in(text, splice.span))
  var is_any_cut = false
  for edit word in put_backs {
    size = word.bytes_left()
    word.follow_each(edits, starts)
    if word.bytes_left() < size { is_any_cut = true }
  }

  is_any_cut
}

spec fn keeps_whole_words(before: [PutBack], after: [PutBack]) -> Bool {
  after.size == before.size and every index in 0..before.size {
    if before[index].state is :whole(_) { after[index] == before[index] }
  }
}

// Makes whole the words whose spellings are back in their places.
pub fn PutBacks.find_again(edit self, text: Str, search: Search) {
  claim keeps_whole_words(old @all, @all)

  @find_changed(text, search.edited)
  if search.written is some(written) { @find_erased(text, written) }
}

fn PutBacks.find_changed(edit self, text: Str, edited: Span) {
  claim keeps_whole_words(old @all, @all)

  near = with_neighbors(text, edited)

  // Many put-back words may be in one place.
  var found = Map<(Size, Text), Pieces?>()
  for edit word in @all {
    :changed(left) = word.state else continue
    if not near.start <= left.end <= near.end { continue }

    pieces = found.get_or_insert_by(
      (left.end, word.key),
      () => spelling_at_end(text, left, word.key),
    ) else continue

    // Half of "th ecat" mustn't take in a word that was there beside it.
    if pieces.all(piece => piece.overlaps(left) or @fresh.covers(piece)) {
      word.state = :whole(extent_of(pieces))
    }
  }
}

// Undo leaves an erased word for each automatic correction that it goes past, so there may be
// thousands, and the letter's words are counted just once for them all.
fn PutBacks.find_erased(edit self, text: Str, written: Span) {
  claim keeps_whole_words(old @all, @all)

  var keys = Set<Text>(), furthest = 0
  for word in @all {
    if word.state is :erased(_, words_before) {
      if not keys.has(word.key) { keys.put(word.key) }
      furthest = max(furthest, words_before)
    }
  }

  spans = spellings_at(text, written, keys).map(extent_of).filter(span => @fresh.covers(span))
  first = spans.map(span => span.start).min() else return
  counted = Span { start: word_counts.back_by(text, first, furthest + 1), end: written.end }
  starts = word_counts.starts_in(text, counted)
  by_place = Map.of(spans, span => {
    ((count_before(starts, span.start), typography.key_of(span.of(text))), span)
  })

  for edit word in @all {
    if word.state is :erased(at, words_before)
        and at >= counted.start
        and by_place.get((count_before(starts, at) + words_before, word.key)) is some(span)
        and at <= span.start {
      word.state = :whole(span)
    }
  }
}

// Some of a letter's put-back words, by their indexes.
pub type Saved = Map<Size, PutBack>

// Returns the words that an edit would change: those that it's inside, and those that it restores,
// which may have been found elsewhere since they were saved.
pub fn PutBacks.displaced(self, edited: [Span], restored: Saved = Map()) -> Saved {
  claim every index, word in result { @all.get(index) == word }
  claim every index in 0..@all.size {
    if @all[index].state is :whole(_) and (@all[index].is_hit_by(edited) or restored.has(index)) {
      result.has(index)
    }
  }

  var saved = Saved()
  for index, word in @all {
    if word.state is not :erased(_, _) and (word.is_hit_by(edited) or restored.has(index)) {
      saved[index] = word
    }
  }

  saved
}

pub fn PutBacks.restore(edit self, saved: Saved) {
  claim @all.size == (old @all).size
  claim every index in 0..@all.size { @all[index] == (saved.get(index) else (old @all)[index]) }

  for index, word in saved {
    invariant every at in 0..@all.size {
      @all[at] == if saved.has(at) and not _rest.has(at) { saved[at] } else { (old @all)[at] }
    }

    @all[index] = word
  }
}
