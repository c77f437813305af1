// When the work is saved, and what the writer is told if it can't be.
import io
import extra/term_ui as ui
import extra/tui { Style }
import ./app { App }
import ./letter_file { LetterFile }

const save_interval = 2s

pub data Paths { letter: Path }

pub type Saver { letter_file: LetterFile, pub readonly letter_error: io.Error? = none }

pub fn Saver.new(take letter_file: LetterFile) -> Saver { Saver { letter_file } }

// Returns whether everything is saved. Writing goes on after a failure, which is kept to be shown.
pub fn Saver.save(edit self, paths: Paths, app: App) -> ignorable Bool {
  @letter_error = none
  @letter_file.save(paths.letter, app.letter.text) catch e { @letter_error = e }
  @letter_error is none
}

fn Saver.overwrite_letter(edit self, paths: Paths, app: App) {
  @letter_file.allow_overwrite(paths.letter) catch e {
    @letter_error = e
    return
  }

  @save(paths, app)
}

// The rows at the top of the screen, with the timer and the keys that save.
pub fn Saver.show(edit self, paths: Paths, app: App) {
  ui.row(gap: 2, padding: (1, 0), style: Style { reverse: true }, () => {
    ui.label(paths.letter.display(), width: :fill)
    ui.label(if @letter_file.holds(app.letter.text) { "saved" } else { "edited" })
  })

  if @letter_error is some(error) and error.reason is :changed {
    warn("Another program has changed the letter's file. Ctrl-O overwrites it with this one.")
    if ui.is_pressed(:char('o'), mods: :ctrl) { @overwrite_letter(paths, app) }
  } else if @letter_error is some(error) {
    warn("The letter isn't saved: {error}")
  }

  if ui.every("save", save_interval) { @save(paths, app) }
  if ui.is_pressed(:char('s'), mods: :ctrl) { @save(paths, app) }
  if ui.is_pressed(:char('q'), mods: :ctrl) and @save(paths, app) { ui.quit() }
}

fn warn(problem: Str) {
  ui.text("{problem} (Ctrl-C quits anyway.)", style: Style { color: :red, bold: true })
}
