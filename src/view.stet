// What the screen shows, and what each key does.
import extra/term_ui as ui
import extra/tui { Event }
import ./app { App }

// This runs several times for each key, so the letter is only changed inside a handler.
pub fn show(edit app: App) {
  ui.text(app.letter.text)
  ui.spacer()
  ui.key_help()
  if ui.is_pressed(:char('q'), mods: :ctrl, help: "quit") { ui.quit() }
  ui.on_event(event => edit_letter(edit app, event))
}

// Returns false if the event means nothing to the letter.
fn edit_letter(edit app: App, event: Event) -> Bool {
  match event {
    :key(:char(typed), :plain) => app.letter.insert("{typed}")
    :key(:enter, :plain) => app.letter.paste("\n")
    :paste(pasted) => app.letter.paste(pasted)
    :key(:backspace, :plain) | :key(:char('h'), :ctrl) => app.letter.backspace()
    :key(:delete, :plain) => app.letter.delete()
    :key(:left, :plain) => app.letter.move_to(app.letter.one_left())
    :key(:right, :plain) => app.letter.move_to(app.letter.one_right())
    else => return false
  }

  true
}
