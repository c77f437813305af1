// The parts of a letter that the writer has just typed or pasted, as against those that were there.
// put_back.stet asks this, so as not to take an older word for one that has been typed again.
import ./letter { Span }
import ./splices { Splice }

// The stretches are in no order, and may overlap.
pub type Fresh { stretches: List<Span> = [] }

pub fn Fresh.new() -> Fresh { Fresh {} }

pub fn Fresh.covers(self, span: Span) -> Bool {
  for at in span.start..span.end {
    if not @stretches.any(stretch => stretch.start <= at < stretch.end) { return false }
  }

  true
}

// What undo or redo brings back isn't new, and is kept out, as is a correction of older text. A
// stretch that this divides keeps its later part, where typing would go on.
pub fn Fresh.follow(edit self, splice: Splice, is_new: Bool) {
  edited = splice.span
  growth = splice.growth()
  var is_joined = false
  for edit stretch in @stretches {
    is_inside = stretch.start <= edited.start and edited.end <= stretch.end
    if (is_new and is_inside) or (splice.text.is_empty() and stretch.overlaps(edited)) {
      stretch = splice.around(stretch)
      is_joined = true
    } else if stretch.end > edited.end {
      stretch = Span { start: max(stretch.start, edited.end) + growth, end: stretch.end + growth }
    } else {
      stretch = Span {
        start: min(stretch.start, edited.start),
        end: min(stretch.end, edited.start),
      }
    }
  }

  if is_new and edited.size() == 0 and not is_joined { @stretches.push(splice.new_span()) }
  @stretches.retain(stretch => stretch.size() > 0)
}
