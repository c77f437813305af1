// What the screen shows, and what each key does.
import extra/term_ui as ui
import extra/tui { Event, Frame, Style }
import ./app { Action, App }
import ./page

// This runs several times for each key, so the letter is only changed inside a handler.
pub fn show(edit app: App) {
  ui.with_size((columns, rows) => {
    app.fit_page(columns, rows)
    ui.canvas((edit frame) => draw_letter(edit frame, app))
  })

  ui.key_help()
  ui.on_event(event => {
    action = action_for(event) else return false
    app.apply(action)
    true
  })
}

fn action_for(event: Event) -> Action? {
  match event {
    :key(:char(typed), :plain) => :type_char(typed)
    :key(:enter, :plain) | :key(:char('j'), :ctrl) => :new_line
    :paste(pasted) => :paste(pasted)
    :key(:backspace, :plain) | :key(:char('h'), :ctrl) => :backspace
    :key(:delete, :plain) => :delete
    :key(:left, :plain) => :move(:left)
    :key(:right, :plain) => :move(:right)
    :key(:up, :plain) => :move(:up)
    :key(:down, :plain) => :move(:down)
    :key(:page_up, :plain) => :move(:page_up)
    :key(:page_down, :plain) => :move(:page_down)
    :key(:home, :plain) => :move(:row_start)
    :key(:end, :plain) => :move(:row_end)
    :key(:home, :ctrl) => :move(:letter_start)
    :key(:end, :ctrl) => :move(:letter_end)
    else => none
  }
}

fn draw_letter(edit frame: Frame, app: App) {
  rows = app.page.visible_rows(app.letter)
  for index, row in rows.spans {
    frame.put(0, index, page.drawn(row.of(app.letter.text)), Style {})
  }

  frame.cursor = (app.page.cursor_column(app.letter), rows.cursor_row)
}
