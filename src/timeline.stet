// The steps that can be undone and redone. Each keeps only the text that it would put back.
import ./lessons { Lesson }
import ./letter { Span }
import ./put_back { PutBack, PutBacks }
import ./splices { Splice, Splices }
import ./stack { Stack }

pub table Way | offset: Int {
  undo        | -1
  redo        | 1
}

pub fn Way.back(self) -> Way {
  if self is :undo { :redo } else { :undo }
}

// What the writer did. The first three go on as a run, until something ends it.
pub type Deed =
  | typing
  | backspaces
  | deletes
  | single_edit
  | automatic(Wording)
  // An automatic correction that has been undone, so that it's the writer's to redo.
  | put_back(Wording)
  // These have no lesson if they leave the dictionary alone.
  | choice(Wording, Lesson?)
  | addition(word: Text, Lesson?)

pub data Wording { typed: Text, fix: Text }

// A change that's ready to be made to the letter as it is now.
pub data Patch {
  splices: Splices,
  // The put-back words that come back with the text.
  put_backs: put_back.Saved = Map(),
}

// Whether making the patch, when the put-back words are `now`, makes whole all those that were
// `then`. It either has saved a word, or only moves it.
pub spec fn Patch.leads_back(self, now: [PutBack], then: [PutBack]) -> Bool {
  then.size <= now.size and every index in 0..then.size {
    if then[index].state is :whole(was) and was.start < was.end {
      if @put_backs.get(index) is some(saved) {
        saved == then[index]
      } else {
        now[index].state is :whole(span)
          and span.size() == was.size()
          and splices.new_start(@splices, span.start, span.end) == was.start
      }
    }
  }
}

// The patch undoes a step that's done, and redoes one that's undone.
pub data Step { deed: Deed, patch: Patch, cursor_before: Size, cursor_after: Size }

// The editor's state is copied for each key, so the steps are in stacks that the copies share.
pub type Timeline {
  done: Stack<Step> = Stack.new(),
  undone: Stack<Step> = Stack.new(),
  run: Run? = none,
}

// The latest step, while more of the same deed would be added to it.
type Run { deed: Deed, put_backs_before: Frozen<PutBacks> }
  claim @deed is :typing | :backspaces | :deletes

// The step that would be undone or redone.
pub spec fn Timeline.next(self, way: Way) -> Step? {
  if way is :undo { @done.top?.item } else { @undone.top?.item }
}

// The text that so many redos would give, or so many undos if the number is negative.
pub spec fn Timeline.text_at(self, text: [u8], offset: Int) -> [u8] {
  if offset < 0 { patched(@done, text, -offset) } else { patched(@undone, text, offset) }
}

spec fn patched(steps: Stack<Step>, text: [u8], count: Int) -> [u8] {
  if count > 0 and steps.top is some(link) {
    patched(link.below, splices.applied(link.item.patch.splices, text), count - 1)
  } else {
    text
  }
}

pub spec fn Timeline.has_run_of(self, deed: Deed) -> Bool { @run is some(run) and run.deed == deed }

pub fn Timeline.new() -> Timeline { Timeline {} }

// Records an edit that's about to be made. `edit_step` is the step that it would be by itself.
pub fn Timeline.record(edit self, text: Str, put_backs: Frozen<PutBacks>, take edit_step: Step) {
  if @run is some(run) and run.deed == edit_step.deed {
    earlier = @done.pop() else panic("a run is the latest step")
    [first] = earlier.patch.splices else panic("a run is in one place")
    [second] = edit_step.patch.splices else panic("a run is in one place")
    both = joined(text, first, second)
    edit_step.patch = Patch {
      put_backs: run.put_backs_before.displaced([both.new_span()]),
      splices: [both],
    }

    edit_step.cursor_before = earlier.cursor_before
  } else if edit_step.deed is :typing | :backspaces | :deletes {
    @run = Run { deed: edit_step.deed, put_backs_before: put_backs }
  } else {
    @end_run()
  }

  @done.push(edit_step)
  @undone = Stack.new()
}

// Returns a splice that undoes two edits. `between` is the text after the first of them.
fn joined(between: Str, first: Splice, second: Splice) -> Splice {
  start = min(first.span.start, second.span.start)
  end = max(first.span.end, second.new_span().end)
  Splice {
    span: Span { start, end: end - second.growth() },
    text: between[start..first.span.start] + first.text + between[first.span.end..end],
  }
}

pub fn Timeline.end_run(edit self) { @run = none }

// Takes out the step to undo or redo. It has to be given to `finish` afterward.
pub fn Timeline.begin(edit self, way: Way) -> Step? {
  @end_run()
  match way {
    :undo => @done.pop()
    :redo => @undone.pop()
  }
}

pub fn Timeline.finish(edit self, way: Way, take step: Step) {
  match way {
    :undo => @undone.push(step)
    :redo => @done.push(step)
  }
}
