// Presses keys and reads the screen, with no terminal and no files.
import extra/term_ui as ui
import extra/tui { Frame }
import /src/app { App }
import /src/personal_text
import /src/view { Screen }
import ./apps { new_app, with_cursor }
import ./key_codes { escape, open_dictionary }
import ./samples { sample_words }

const rows = 16

pub data Desk { app: App, session: ui.Session, screen: Screen = :letter }

pub fn Desk.new(
  text: Str = "",
  entries: Str = "",
  list: Str = sample_words,
  columns: Size = 60,
) -> Desk {
  Desk { app: new_app(text, entries, list), session: ui.Session.new((columns, rows)) }
}

pub fn Desk.press(edit self, keys: Str) -> ignorable Frame {
  @session.send_keys(keys)
  @session.render((edit provider) => with ui.View = edit provider {
    view.show(edit @screen, edit @app)
  })
}

// Returns the letter after the keys, with a bar for the cursor.
pub fn Desk.after(edit self, keys: Str) -> Text {
  @press(keys)
  with_cursor(@app.letter)
}

pub fn Desk.bottom_line(edit self, keys: Str = "") -> Text {
  @press(keys).text().lines().last() else panic("the screen has rows")
}

// Presses the keys on the dictionary's screen, and goes back.
pub fn Desk.by_hand(edit self, keys: Str) {
  @press(open_dictionary + keys)
  @press(escape)
}

pub fn Desk.entries(self) -> Text { personal_text.format(@app.speller.personal) }

pub fn Desk.offered_word(self) -> Str? { @app.menu.map(open => open.word.of(@app.letter.text)) }

// Returns the text that a terminal would show underlined.
pub fn underlined(frame: Frame) -> List<Text> {
  var pane = tui.Pane.new(frame.columns, frame.rows, 0), display = tui.Display.new(tui.Modes {})
  _ = pane.push(display.draw(frame).bytes)
  var found = List<Text>()
  for row in 0..frame.rows {
    for run in pane.row(row) {
      if run.style.underline { found.push(run.text) }
    }
  }

  found
}

// Returns the screen's rows with no borders, and with one space between their words.
pub fn rows_of(frame: Frame) -> List<Text> {
  frame.text().lines().map(line => line.replace("│", "").words().list().join(" "))
}
