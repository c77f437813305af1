// What the screen shows, and what each key does.
import extra/term_ui as ui
import extra/tui { Event, Frame, Style }
import ./app { Action, App }
import ./letter { Span }
import ./page

const unknown_style = Style { color: :red, underline: true }

// This runs several times for each key, so the letter is only changed inside a handler.
pub fn show(edit app: App) {
  ui.with_size((columns, rows) => {
    app.fit_page(columns, rows)
    ui.canvas((edit frame) => draw_letter(edit frame, app))
  })

  ui.key_help()
  ui.on_event(event => {
    action = action_for(event) else return false
    app.apply(action)
    true
  })
}

fn action_for(event: Event) -> Action? {
  match event {
    :key(:char(typed), :plain) => :type_char(typed)
    :key(:enter, :plain) | :key(:char('j'), :ctrl) => :new_line
    :paste(pasted) => :paste(pasted)
    :key(:backspace, :plain) | :key(:char('h'), :ctrl) => :backspace
    :key(:delete, :plain) => :delete
    :key(:left, :plain) => :move(:left)
    :key(:right, :plain) => :move(:right)
    :key(:up, :plain) => :move(:up)
    :key(:down, :plain) => :move(:down)
    :key(:page_up, :plain) => :move(:page_up)
    :key(:page_down, :plain) => :move(:page_down)
    :key(:home, :plain) => :move(:row_start)
    :key(:end, :plain) => :move(:row_end)
    :key(:home, :ctrl) => :move(:letter_start)
    :key(:end, :ctrl) => :move(:letter_end)
    else => none
  }
}

fn draw_letter(edit frame: Frame, app: App) {
  rows = app.page.visible_rows(app.letter)
  visible = Span { start: rows.spans[0].start, end: rows.spans[rows.spans.size - 1].end }
  underlined = app.underlined(visible)
  for index, row in rows.spans {
    frame.put(0, index, page.drawn(row.of(app.letter.text)), Style {})
    for word in underlined {
      restyle(edit frame, app.letter.text, index, row, word, unknown_style)
    }
  }

  frame.cursor = (app.page.cursor_column(app.letter), rows.cursor_row)
}

// Draws again whatever part of `span` is in this row.
fn restyle(edit frame: Frame, text: Str, index: Size, row: Span, span: Span, style: Style) {
  start = max(row.start, span.start)
  end = min(row.end, span.end)
  if start < end {
    frame.put(page.width_of(text[row.start..start]), index, text[start..end], style)
  }
}
