// The text that's being written, and the cursor in it. Positions are byte offsets.
import unicode
import ./lessons { Lesson }
import ./put_back { PutBacks }
import ./splices { Splice, Splices }
import ./timeline { Deed, Patch, Step, Timeline, Way, Wording }

// The bytes of a text from `start` up to `end`.
pub data Span { start: Size, end: Size } where start <= end

pub fn Span.of(self, text: Str) -> Str { text[@start..@end] }

pub fn Span.size(self) -> Size { @end - @start }

pub fn Span.overlaps(self, other: Span) -> Bool { @start < other.end and other.start < @end }

pub fn Span.moved_by(self, bytes: Int) -> Span { Span { start: @start + bytes, end: @end + bytes } }

// Whether `after` is `before` with `replacement` in place of the span.
pub spec fn is_replaced(before: [u8], span: Span, replacement: [u8], after: [u8]) -> Bool {
  span.end <= before.size and after == before[..span.start] + replacement + before[span.end..]
}

// A correction that was made without asking. `span` is where it is now.
pub data AutomaticChange { span: Span, typed: Text }

// Where the text was before it was corrected, and is again once that's undone.
pub fn AutomaticChange.typed_span(self) -> Span {
  Span { start: @span.start, end: @span.start + @typed.size }
}

pub type Letter {
  pub readonly text: Text,
  pub readonly cursor: Size,
  // This lasts until the next edit or move.
  pub readonly undoable: AutomaticChange? = none,
  put_backs: Frozen<PutBacks> = Frozen.of(PutBacks.new()),
  timeline: Timeline = Timeline.new(),
}
  claim @cursor <= @text.size and @text.is_boundary(@cursor)

  // So Backspace can put back what was typed by undoing the latest step.
  claim if @undoable is some(change) {
    @timeline.next(:undo) is some(step)
      and step.deed is :automatic(_)
      and step.patch.splices is [splice]
      and splice.span == change.span
      and splice.text == change.typed
      and step.cursor_before == @cursor + change.typed.size - change.span.size()
  }

// Whether a put-back word is at just these bytes.
pub spec fn Letter.has_put_back(self, start: Int, end: Int) -> Bool {
  start < end and any word in @put_backs.all {
    word.state is :whole(span) and span.start == start and span.end == end
  }
}

// The text that so many redos would give, or so many undos if the number is negative.
pub spec fn Letter.text_at(self, offset: Int) -> [u8] { @timeline.text_at(@text.bytes, offset) }

pub spec fn Letter.has_step(self, way: Way) -> Bool { @timeline.next(way) is not none }

pub spec fn Letter.latest_deed(self) -> Deed? { @timeline.next(:undo)?.deed }

// Whether the texts that undo and redo lead to are those of `before`, counted from `offset`.
pub spec fn Letter.has_texts_of(self, before: Letter, offset: Int) -> Bool {
  every steps: Int { @text_at(steps) == before.text_at(steps + offset) }
}

// Whether undo leads to the texts that it did for `before`, after so many more steps.
pub spec fn Letter.has_past_of(self, before: Letter, new_steps: Int) -> Bool {
  every undos: Int {
    if undos >= 1 { @text_at(-undos) == before.text_at(new_steps - undos) }
  }
}

// The cursor starts at the end, so that the writer can carry on.
pub fn Letter.new(text: Str) -> Letter {
  claim result.text == text

  Letter { text, cursor: text.size }
}

// Changes one place. `Splice.follow` says where the cursor goes.
pub fn Letter.replace(edit self, span: Span, replacement: Str, deed: Deed = :single_edit) {
  require span.end <= @text.size, @text.is_boundary(span.start), @text.is_boundary(span.end)
  claim @text.bytes
    == (old @text).bytes[..span.start] + replacement.bytes + (old @text).bytes[span.end..]

  // Replacing some text never carries the cursor past any, unless it was inside.
  claim if span.size() > 0 {
    (if old @cursor <= span.start { @cursor == old @cursor })
      and (if old @cursor >= span.end { @text.size - @cursor == (old @text).size - old @cursor })
  }

  // Undo can reach every text that it could before, and the one before this edit if it's a new
  // step.
  claim if span.size() == 0 and replacement.is_empty() {
    @has_texts_of(old self, 0)
  } else {
    @has_step(:undo)
      and @has_past_of(old self, if (old @timeline).has_run_of(deed) { 0 } else { 1 })
  }

  // A new step saves the put-back words that it changes.
  claim if (span.size() > 0 or not replacement.is_empty())
      and not (old @timeline).has_run_of(deed) {
    @timeline.next(:undo) is some(step)
      and step.patch.leads_back(@put_backs.all, old @put_backs.all)
  }

  // A put-back word stays so through any edit that isn't inside it.
  claim every word: Span {
    if (old self).has_put_back(word.start, word.end) {
      (if word.end <= span.start { @has_put_back(word.start, word.end) })
        and (if span.end <= word.start {
          @has_put_back(
            word.start + replacement.size - span.size(),
            word.end + replacement.size - span.size(),
          )
        })
    }
  }

  @undoable = none
  if span.size() == 0 and replacement.is_empty() { return }

  @make_edit([Splice { span, text: replacement }], deed)
}

// Changes several places in one step.
pub fn Letter.replace_all(edit self, edits: Splices, deed: Deed = :single_edit) {
  require deed is not :typing | :backspaces | :deletes
  claim @text.bytes == splices.applied(edits, (old @text).bytes)
  claim @has_step(:undo) and @has_past_of(old self, 1)
  claim @timeline.next(:undo) is some(step)
    and step.deed == deed
    and step.patch.leads_back(@put_backs.all, old @put_backs.all)

  // A put-back word stays so, unless one of the edits is inside it.
  claim every word: Span {
    if (old self).has_put_back(word.start, word.end)
        and splices.new_start(edits, word.start, word.end) is some(start) {
      @has_put_back(start, start + word.size())
    }
  }

  @undoable = none
  @make_edit(edits, deed)
}

// Every edit is made here, and becomes a step or a part of one.
fn Letter.make_edit(edit self, edits: Splices, deed: Deed) {
  proved require @undoable is none

  patch = @inverse_of(edits)
  cursor_after = splices.follow(edits, @cursor)
  @timeline.record(@text, @put_backs, Step { deed, patch, cursor_before: @cursor, cursor_after })
  @splice(edits, cursor_after, is_new: true)
}

// Returns the patch that would take these edits back once they're made, and the put-back words
// restored.
fn Letter.inverse_of(self, edits: Splices, restored: put_back.Saved = Map()) -> Patch {
  Patch {
    splices: splices.inverse(edits, @text),
    put_backs: @put_backs.displaced(edits.map(splice => splice.span), restored),
  }
}

// Every change to the text is made here, and the put-back words follow it. Undo and redo aren't
// new.
fn Letter.splice(edit self, edits: Splices, cursor: Size, is_new: Bool) {
  proved require @undoable is none

  // There may be thousands, and taking them out gets them copied just once.
  var put_backs = replace(edit @put_backs, Frozen.of(PutBacks.new())).into_owned()
  search = put_backs.follow(@text, edits, is_new)
  splices.apply(edits, edit @text)
  put_backs.find_again(@text, search)
  @put_backs = Frozen.of(put_backs)

  if cursor > @text.size or not @text.is_boundary(cursor) {
    panic("the cursor would be outside the text")
  }

  @cursor = cursor
}

// Records a step that leaves the text as it is.
pub fn Letter.add_step(edit self, take deed: Deed) {
  claim @text == old @text and @has_past_of(old self, 1)

  @undoable = none
  @end_run()
  patch = Patch { splices: [Splice { span: Span { start: @cursor, end: @cursor }, text: "" }] }
  @timeline.record(@text, @put_backs, Step {
    deed,
    patch,
    cursor_before: @cursor,
    cursor_after: @cursor,
  })
}

// Undoes or redoes a step, and returns what it was. Returns none if there's no step that way. If it
// has a lesson, `relearn` deals with that, and returns what the step is to keep.
pub fn Letter.retrace(edit self, way: Way, relearn: nonblocking fn(Lesson) -> Lesson?) -> Deed? {
  claim (result is not none) == (old self).has_step(way)
  claim @has_texts_of(old self, if result is none { 0 } else { way.offset })

  // The put-back words that the step saved come back, and it saves those that it changes.
  claim if (old @timeline).next(way) is some(step) {
    @timeline.next(way.back()) is some(back)
      and back.patch.leads_back(@put_backs.all, old @put_backs.all)
      and every index in 0..(old @put_backs.all).size {
        if step.patch.put_backs.get(index) is some(saved) {
          @put_backs.all[index] == saved
        } else {
          put_back.is_carried(
            (old @put_backs.all)[index],
            @put_backs.all[index],
            step.patch.splices,
          )
        }
      }
  }

  @undoable = none
  var step = try @timeline.begin(way)
  inverse = @inverse_of(step.patch.splices, step.patch.put_backs)
  cursor = if way is :undo { step.cursor_before } else { step.cursor_after }
  @splice(step.patch.splices, cursor, is_new: false)
  @put_backs.edit_value((edit put_backs) => {
    put_backs.restore(step.patch.put_backs)
    if step.deed is :automatic(wording) {
      put_backs.add(splices.extent(inverse.splices), wording.typed)
    }
  })

  step.patch = inverse
  if step.deed is :automatic(wording) { step.deed = :put_back(wording) }
  if edit step.deed is :choice(_, lesson) | :addition(_, lesson) and lesson is some(taught) {
    lesson = relearn(taught)
  }

  @timeline.finish(way, step)
  step.deed
}

// Makes the next edit a step of its own.
pub fn Letter.end_run(edit self) { @timeline.end_run() }

// Replaces a word that's before the cursor, in a way that Backspace can undo.
pub fn Letter.correct_automatically(edit self, span: Span, fix: Str) {
  require span.start < span.end <= @cursor
  require @text.is_boundary(span.start), @text.is_boundary(span.end)

  claim is_replaced((old @text).bytes, span, fix.bytes, @text.bytes)
  claim @cursor == old @cursor + fix.size - span.size()
  claim @undoable is some(change)
    and change.span.start == span.start
    and change.span.size() == fix.size
    and change.typed.bytes == (old @text).bytes[span.start..span.end]

  typed = copy span.of(@text)
  @replace(span, fix, :automatic(Wording { typed, fix }))
  @undoable = AutomaticChange {
    span: Span { start: span.start, end: span.start + fix.size },
    typed,
  }
}

// Whether replacing these words would change a put-back word.
pub fn Letter.is_put_back(self, span: Span) -> Bool {
  // A put-back word counts, alone or with the word on either side of it.
  claim every word: Span {
    if @has_put_back(word.start, word.end)
        and (span.start == word.start
          or (span.start < word.start and @text.get(word.start - 1) == ' '))
        and (span.end == word.end or (span.end > word.end and @text.get(word.end) == ' ')) {
      result
    }
  }

  @put_backs.all.any(word => word.is_in(@text, span))
}

pub fn Letter.insert(edit self, typed: Str) {
  claim @text.bytes
    == (old @text).bytes[..old @cursor] + typed.bytes + (old @text).bytes[old @cursor..]
  claim @cursor == old @cursor + typed.size

  @replace(Span { start: @cursor, end: @cursor }, typed, :typing)
  if typed is " " | "\n" | "\r\n" { @end_run() }
}

// A letter that came with CR LF at the ends of its lines keeps to that.
pub fn Letter.line_break(self) -> Str {
  if @text.contains("\r\n") { "\r\n" } else { "\n" }
}

// Terminals send the line breaks of a paste as CR, LF or both.
pub fn Letter.paste(edit self, pasted: Str) {
  lines = pasted.replace("\r\n", "\n").replace("\r", "\n").replace("\n", @line_break())
  @replace(Span { start: @cursor, end: @cursor }, lines)
}

// Straight after an automatic correction, this undoes that and deletes nothing.
pub fn Letter.backspace(edit self) {
  claim if old @undoable is some(change) {
    is_replaced((old @text).bytes, change.span, change.typed.bytes, @text.bytes)
      and (if change.span.end <= old @cursor {
        @cursor == old @cursor + change.typed.size - change.span.size()
      })
      and (if change.typed.size > 0 {
        @has_put_back(change.span.start, change.span.start + change.typed.size)
      })
  }

  if @undoable is none {
    @replace(Span { start: @one_left(), end: @cursor }, "", :backspaces)
  } else {
    _ = @retrace(:undo, lesson => lesson)
  }
}

// Only here for its claim: Backspace gives back exactly what was typed, and it counts as put back.
pub fn backspace_undoes_a_correction(before: Letter, span: Span, fix: Str) -> Bool {
  require span.start < span.end <= before.cursor
  require before.text.is_boundary(span.start), before.text.is_boundary(span.end)
  claim result

  var after = copy before
  after.correct_automatically(span, fix)
  after.backspace()
  after.text == before.text and after.cursor == before.cursor and after.is_put_back(span)
}

pub fn Letter.delete(edit self) {
  @replace(Span { start: @cursor, end: @one_right() }, "", :deletes)
}

pub fn Letter.move_to(edit self, position: Size) {
  require position <= @text.size, @text.is_boundary(position)
  claim @text == old @text and @cursor == position and @has_texts_of(old self, 0)
  claim every word: Span {
    @has_put_back(word.start, word.end) == (old self).has_put_back(word.start, word.end)
  }

  @undoable = none
  @end_run()
  @cursor = position
}

// The cursor steps over what a reader sees as one character, such as a letter and its accent.
pub fn Letter.one_left(self) -> Size {
  if @cursor == 0 { 0 } else { unicode.grapheme_start(@text, @cursor - 1) }
}

pub fn Letter.one_right(self) -> Size {
  @cursor + unicode.first_graphemes(@text[@cursor..], 1).size
}

// Whether every put-back word of `before` is one here too.
spec fn Letter.has_put_backs_of(self, before: Letter) -> Bool {
  every word: Span {
    if before.has_put_back(word.start, word.end) { @has_put_back(word.start, word.end) }
  }
}

// Only here for its claim: undoing an edit restores every put-back word.
pub fn undo_restores_put_backs(before: Letter, span: Span, replacement: Str) -> ProofOnly<Bool> {
  require span.end <= before.text.size, span.size() > 0 or not replacement.is_empty()
  require before.text.is_boundary(span.start), before.text.is_boundary(span.end)
  claim result

  var after = copy before
  after.replace(span, replacement)
  _ = after.retrace(:undo, lesson => lesson)
  proof_only(after.has_put_backs_of(before))
}

// Only here for its claim: so does undoing an edit in several places.
pub fn undo_restores_put_backs_everywhere(before: Letter, edits: Splices) -> ProofOnly<Bool> {
  claim result

  var after = copy before
  after.replace_all(edits)
  _ = after.retrace(:undo, lesson => lesson)
  proof_only(after.has_put_backs_of(before))
}

// Only here for its claim: so does redoing a step that was undone, or undoing one that was redone.
pub fn going_back_restores_put_backs(before: Letter, way: Way) -> ProofOnly<Bool> {
  claim result

  var after = copy before
  if after.retrace(way, lesson => lesson) is not none {
    _ = after.retrace(way.back(), lesson => lesson)
  }

  proof_only(after.has_put_backs_of(before))
}
