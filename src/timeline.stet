// The steps that can be undone and redone. Each keeps only the text that it would put back.
import ./kept { Kept }
import ./lessons { Lesson }
import ./letter { Span }
import ./stack { Stack }

pub table Way | offset: Int {
  undo        | -1
  redo        | 1
}

pub fn Way.back(self) -> Way {
  if self is :undo { :redo } else { :undo }
}

// What the writer did. The first three go on as a run, until something ends it.
pub type Deed =
  | typing
  | backspaces
  | deletes
  | single_edit
  | automatic(Wording)
  // An automatic correction that has been undone, so that it's the writer's to redo.
  | put_back(Wording)
  // These have no lesson if they leave the dictionary alone.
  | choice(Wording, Lesson?)
  | addition(word: Text, Lesson?)

pub data Wording { typed: Text, fix: Text }

// A change that's ready to be made to the letter as it is now: `text` in place of `span`.
pub data Patch {
  span: Span,
  text: Text,
  // The marks of put-back words that come back with the text.
  marks: kept.Saved = Map(),
}

// Where the patch's text is once it's put in.
pub fn Patch.new_span(self) -> Span { Span { start: @span.start, end: @span.start + @text.size } }

// Whether making the patch, when the marks are `now`, makes whole all those that were `then`. It
// either has a mark, or only moves it.
pub spec fn Patch.leads_back(self, now: [Kept], then: [Kept]) -> Bool {
  then.size <= now.size and every index in 0..then.size {
    was = then[index]
    if was.is_whole and was.span.start < was.span.end {
      if @marks.get(index) is some(mark) {
        mark == was
      } else {
        (was.span.end <= @span.start or @span.start + @text.size <= was.span.start)
          and kept.is_carried(was, now[index], @new_span(), @span.size())
      }
    }
  }
}

// The patch undoes a step that's done, and redoes one that's undone.
pub data Step { deed: Deed, patch: Patch, cursor_before: Size, cursor_after: Size }

// The editor's state is copied for each key, so the steps are in stacks that the copies share.
pub type Timeline {
  done: Stack<Step> = Stack.new(),
  undone: Stack<Step> = Stack.new(),
  run: Run? = none,
}

// The latest step, while more of the same deed would be added to it.
type Run { deed: Deed, marks_before: Frozen<List<Kept>> }
  claim @deed is :typing | :backspaces | :deletes

// The step that would be undone or redone.
pub spec fn Timeline.next(self, way: Way) -> Step? {
  if way is :undo { @done.top?.item } else { @undone.top?.item }
}

// The text that so many redos would give, or so many undos if the number is negative.
pub spec fn Timeline.text_at(self, text: [u8], offset: Int) -> [u8] {
  if offset < 0 { patched(@done, text, -offset) } else { patched(@undone, text, offset) }
}

spec fn patched(steps: Stack<Step>, text: [u8], count: Int) -> [u8] {
  if count > 0 and steps.top is some(link) {
    patched(link.below, link.item.patch.applied_to(text), count - 1)
  } else {
    text
  }
}

spec fn Patch.applied_to(self, text: [u8]) -> [u8] {
  if @span.end > text.size { text } else { text[..@span.start] + @text.bytes + text[@span.end..] }
}

pub spec fn Timeline.has_run_of(self, deed: Deed) -> Bool { @run is some(run) and run.deed == deed }

pub fn Timeline.new() -> Timeline { Timeline {} }

// Records an edit that's about to be made. `edit_step` is the step that it would be by itself.
pub fn Timeline.record(edit self, text: Str, marks: Frozen<List<Kept>>, take edit_step: Step) {
  if @run is some(run) and run.deed == edit_step.deed {
    earlier = @done.pop() else panic("a run is the latest step")
    edit_step.patch = joined(text, earlier.patch, edit_step.patch)
    edit_step.patch.marks = kept.displaced(run.marks_before, edit_step.patch.new_span())
    edit_step.cursor_before = earlier.cursor_before
  } else if edit_step.deed is :typing | :backspaces | :deletes {
    @run = Run { deed: edit_step.deed, marks_before: marks }
  } else {
    @end_run()
  }

  @done.push(edit_step)
  @undone = Stack.new()
}

// Returns a patch that undoes two edits. `between` is the text after the first of them.
fn joined(between: Str, first: Patch, second: Patch) -> Patch {
  start = min(first.span.start, second.span.start)
  end = max(first.span.end, second.new_span().end)
  Patch {
    span: Span { start, end: end + second.span.size() - second.text.size },
    text: between[start..first.span.start] + first.text + between[first.span.end..end],
  }
}

pub fn Timeline.end_run(edit self) { @run = none }

// Takes out the step to undo or redo. It has to be given to `finish` afterward.
pub fn Timeline.begin(edit self, way: Way) -> Step? {
  @end_run()
  match way {
    :undo => @done.pop()
    :redo => @undone.pop()
  }
}

pub fn Timeline.finish(edit self, way: Way, take step: Step) {
  match way {
    :undo => @undone.push(step)
    :redo => @done.push(step)
  }
}
