// How the letter is wrapped into rows, and which of them are on the screen. Only the paragraphs
// near the cursor are laid out, so a long letter is as quick as a short one.
import unicode
import extra/tui
import ./letter { Span }

const tab_as_spaces = "    "

// One column for the space that ends a full row, and one for the cursor after it.
const spare_columns = 2

pub type Page {
  width: Size = 78,
  pub readonly height: Size = 22,
  // Where the top row began when the page was last fitted. Edits may have moved the text since.
  top: Size = 0,
}

pub fn Page.new() -> Page { Page {} }

// Some rows that follow one another, and which of them has the cursor.
pub data Rows { spans: List<Span>, cursor_row: Size } where cursor_row < spans.size

// Takes the screen's size, and scrolls no further than it must to show the cursor.
pub fn Page.fit(edit self, text: Str, cursor: Size, columns: Size, rows: Size) {
  @width = max(columns - spare_columns, 1)
  @height = max(rows, 1)
  @top = @visible_rows(text, cursor).spans[0].start
}

pub fn Page.visible_rows(self, text: Str, cursor: Size) -> Rows {
  near = @rows_near_cursor(text, cursor, @height)
  var first = near.cursor_row
  while first > 0 and near.cursor_row - first + 1 < @height and near.spans[first].start > @top {
    first -= 1
  }

  Rows { spans: near.spans[first..].first_items(@height), cursor_row: near.cursor_row - first }
}

pub fn Page.cursor_column(self, text: Str, cursor: Size) -> Size {
  near = @rows_near_cursor(text, cursor, 0)
  width_of(text[near.spans[near.cursor_row].start..cursor])
}

// Returns the position that's nearest to `column`, so many rows below the cursor, or above it if
// the number is negative.
pub fn Page.position_at(self, text: Str, cursor: Size, rows_down: Int, column: Size) -> Size {
  near = @rows_near_cursor(text, cursor, rows_down.abs() + 1)
  index = (near.cursor_row + rows_down).clamp(0, near.spans.size - 1)
  row = near.spans[index]

  // The end of a row that wraps is the start of the next, so the cursor has to stop short of it.
  wraps = near.spans.get(index + 1) is some(next) and next.start == row.end
  var position = row.start, used = 0
  for grapheme in unicode.graphemes(row.of(text)) {
    used += width_of(grapheme)
    if used > column or (wraps and position + grapheme.size == row.end) { break }
    position += grapheme.size
  }

  position
}

// Includes at least `reach` rows on each side of the cursor's, if the letter has that many.
fn Page.rows_near_cursor(self, text: Str, cursor: Size, reach: Size) -> Rows {
  var start = paragraph_start(text, cursor)
  var end = paragraph_end(text, cursor)
  var spans = wrap(text, start, @width)
  var cursor_row = spans.find_last_where(row => row.start <= cursor)
    else panic("a paragraph's first row starts where it does")

  while cursor_row < reach and start > 0 {
    start = paragraph_start(text, start - 1)
    above = wrap(text, start, @width)
    cursor_row += above.size
    spans = above + spans
  }

  while spans.size - cursor_row <= reach and end < text.size {
    spans.append(wrap(text, end + 1, @width))
    end = paragraph_end(text, end + 1)
  }

  Rows { spans, cursor_row }
}

fn paragraph_start(text: Str, position: Size) -> Size {
  if text[..position].find_last('\n') is some(line_break) { line_break + 1 } else { 0 }
}

fn paragraph_end(text: Str, position: Size) -> Size {
  position + text[position..].find_or_end('\n')
}

// Breaks the paragraph at `start` after spaces, or inside a word that's too long for a row.
fn wrap(text: Str, start: Size, width: Size) -> List<Span> {
  var rows = List<Span>()
  var row_start = start, word_start = start, position = start, used = 0
  for grapheme in unicode.graphemes(text[start..]) {
    if grapheme.ends_with("\n") { break }

    needed = width_of(grapheme)
    room = if grapheme == " " { width + 1 } else { width }
    while used + needed > room and position > row_start {
      row_end = if word_start > row_start { word_start } else { position }
      rows.push(Span { start: row_start, end: row_end })
      row_start = row_end
      used = width_of(text[row_start..position])
    }

    used += needed
    position += grapheme.size
    if grapheme == " " or grapheme == "\t" { word_start = position }
  }

  rows.push(Span { start: row_start, end: position })
  rows
}

// Returns the text as it's drawn. A tab has the same width wherever it is.
pub fn drawn(text: Str) -> Text { text.replace("\t", tab_as_spaces) }

pub fn width_of(text: Str) -> Size {
  tui.display_width(if text.has('\t') { drawn(text) } else { text })
}
