// Follows a spelling that the writer has put back, as the letter is edited in it and around it.
import ./capitals
import ./letter { Span }
import ./splices { Splice, Splices }
import ./words

pub data Kept {
  // Where the spelling is, or what's left of it while it's being changed or typed again.
  span: Span,
  key: Text,
  is_whole: Bool = true,
  // How many bytes Backspace went on to delete once all of it had gone. The empty span moves back
  // to its place as they're typed again.
  overshoot: Size = 0,
}

// Whether a whole mark is still on its word, if no edit was inside that.
pub spec fn is_carried(before: Kept, after: Kept, edits: [Splice]) -> Bool {
  if before.is_whole
      and before.span.start < before.span.end
      and splices.new_start(edits, before.span.start, before.span.end) is some(start) {
    after.is_whole and after.span.start == start and after.span.size() == before.span.size()
  } else {
    true
  }
}

// Takes the last first, so that each span is still where it was.
fn Kept.follow_each(edit self, edits: Splices) {
  claim is_carried(old self, self, edits)

  spec was = self
  for at, splice in reverse edits {
    invariant if was.is_whole
        and was.span.start < was.span.end
        and splices.new_start(edits, was.span.start, was.span.end) is some(goal) {
      splices.new_start(edits[..at], was.span.start, was.span.end)
          == goal + was.span.start - @span.start
        and @is_whole
        and @span.size() == was.span.size()
        and (at == 0
          or @span == was.span
          or edits[at - 1].span.end <= min(was.span.start, @span.start))
    }

    @follow(splice.span, splice.text.size)
  }
}

// `edited` has been replaced by `new_size` bytes.
fn Kept.follow(edit self, edited: Span, new_size: Size) {
  growth = new_size - edited.size()
  if @span.size() == 0 and edited.end == @span.end {
    step = if edited.size() == 0 { min(growth, @overshoot) } else { growth }
    @overshoot = max(@overshoot - step, 0)
    @move_by(step)
  } else if edited.end <= @span.start {
    @move_by(growth)
  } else if edited.start < @span.end {
    // Undo can delete it along with the text before it, which Backspace would take many keys to do.
    if new_size == 0 and @span.end <= edited.end {
      @overshoot += max(@span.start - edited.start, 0)
    }

    @span = Span { start: min(@span.start, edited.start), end: max(@span.end, edited.end) + growth }
    @is_whole = false
  }
}

// Moves the marks, and makes them whole again where the edit has brought their spellings back.
// `text` is the letter after the edits.
//
// Undo leaves a mark for each automatic correction that it goes past, so there may be thousands,
// and they gather at the cursor. Unless `may_stray`, those that aren't back in their places are
// left waiting, or every step that has such a spelling would have to keep them all.
pub fn follow_all(edit marks: List<Kept>, text: Str, edits: Splices, may_stray: Bool) {
  claim marks.size == (old marks).size
  claim every index in 0..marks.size { is_carried((old marks)[index], marks[index], edits) }

  edited = splices.extent(edits)
  changed = Span { start: edited.start, end: edited.end + edits.sum(splice => splice.growth()) }
  near = widened(text, widened(text, changed))
  var taken = Set<Span>(), found = Findings()
  for edit mark in marks {
    mark.follow_each(edits)
    if mark.overshoot == 0 and mark.ends_in(near) {
      mark.look_again(text, edit found, Set())
      if mark.is_whole { taken.put(mark.span) }
    }
  }

  // One that's on its way back passes by a word that has a mark of its own.
  if may_stray {
    for edit mark in marks {
      if mark.overshoot > 0 and mark.ends_in(near) { mark.look_again(text, edit found, taken) }
    }
  }
}

fn Kept.ends_in(self, span: Span) -> Bool { span.start <= @span.end <= span.end }

// What `find_again` has returned, for each position and spelling.
type Findings = Map<(Size, Text), Span?>

fn Kept.look_again(edit self, text: Str, edit found: Findings, taken: Set<Span>) {
  if not @is_whole
      and found.get_or_insert_by((@span.end, @key), () => @find_again(text)) is some(span)
      and not taken.has(span) {
    self = Kept { span, key: @key }
  }
}

// Takes in one more run on each side.
fn widened(text: Str, span: Span) -> Span {
  Span {
    start: words.run_around(text, max(span.start - 1, 0)).start,
    end: words.run_around(text, min(span.end + 1, text.size)).end,
  }
}

fn Kept.move_by(edit self, bytes: Int) {
  @span = Span { start: @span.start + bytes, end: @span.end + bytes }
}

// Looks for the spelling at the end of what's left of it, or just after any punctuation there. It
// may be in several pieces, as "th ecat" and "ti,e" are, and any of them may be the one there.
fn Kept.find_again(self, text: Str) -> Span? {
  run = words.run_around(text, @span.end)
  piece = try words.words_of(text, run).first_where(word => word.end >= @span.end)
  near =
    words.words_near(text, Span { start: max(run.start - 1, 0), end: min(run.end + 1, text.size) })
  at = near.find(piece) else panic("a run's words are near it")
  count = words.all_words(@key).size
  for first in at + 1 - count..=at {
    if near.get(first) is some(head) and near.get(first + count - 1) is some(tail) {
      span = Span { start: head.start, end: tail.end }
      if capitals.key_of(span.of(text)) == @key { return span }
    }
  }

  none
}

// Whether replacing these words would change the spelling. One that has become just a part of a
// longer word doesn't count, since that's another mistake.
pub fn Kept.is_in(self, text: Str, span: Span) -> Bool {
  @is_whole
    and max(@span.start, span.start) < min(@span.end, span.end)
    and (@span.start <= span.start or text.get(@span.start - 1) == ' ')
    and (@span.end >= span.end or text.get(@span.end) == ' ')
}

// Some of a letter's marks, by their positions in its list of them, which only grows.
pub type Saved = Map<Size, Kept>

// Returns the whole marks that an edit would take from their words: those that it's inside, and
// those that it restores, which may have found their spellings elsewhere since they were saved.
pub fn displaced(marks: [Kept], edited: [Span], restored: Saved = Map()) -> Saved {
  claim every index, mark in result { marks.get(index) == mark }
  claim every index in 0..marks.size {
    if marks[index].is_whole and (marks[index].is_hit_by(edited) or restored.has(index)) {
      result.has(index)
    }
  }

  var saved = Saved()
  for index, mark in marks {
    if mark.is_whole and (mark.is_hit_by(edited) or restored.has(index)) { saved[index] = mark }
  }

  saved
}

fn Kept.is_hit_by(self, edited: [Span]) -> Bool {
  edited.any(span => @span.start < span.end and span.start < @span.end)
}

pub fn restore(edit marks: List<Kept>, saved: Saved) {
  claim marks.size == (old marks).size
  claim every index in 0..marks.size { marks[index] == (saved.get(index) else (old marks)[index]) }

  for index, mark in saved {
    invariant every at in 0..marks.size {
      marks[at] == if saved.has(at) and not _rest.has(at) { saved[at] } else { (old marks)[at] }
    }

    marks[index] = mark
  }
}
