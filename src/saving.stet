// When the work is saved, and what the writer is told if it can't be.
import io
import extra/term_ui as ui
import extra/tui { Style }
import ./app { App }
import ./letter_file { LetterFile }
import ./personal
import ./personal_file { Loss, PersonalFile }

const save_interval = 2s

pub data Paths { letter: Path, personal: Path }

pub type Saver {
  letter_file: LetterFile,
  personal_file: PersonalFile,
  pub readonly letter_error: io.Error? = none,
  pub readonly personal_error: LogLine? = none,
}

pub fn Saver.new(take letter_file: LetterFile, take personal_file: PersonalFile) -> Saver {
  Saver { letter_file, personal_file }
}

// Writing goes on after a failure, which is kept to be shown.
pub fn Saver.save(edit self, paths: Paths, edit app: App) {
  claim identical(app.letter, (old app).letter)
  claim if @letter_error is none {
    any LetterFile.save(_, path, text) returned _ {
      path == paths.letter and text == app.letter.text
    }
  }

  claim if @personal_error is none { PersonalFile.sync returned _ }
  claim personal.loses_nothing((old app).speller.personal, app.speller.personal)
    or any personal_file.keep_copy(copied, _) returned _ {
      identical(copied, (old app).speller.personal.value)
    }

  @letter_error = none
  @letter_file.save(paths.letter, app.letter.text) catch e { @letter_error = e }

  @personal_error = none
  app.set_personal(@personal_file.sync(paths.personal, app.speller.personal)) catch e {
    @personal_error = "{e}"
  }
}

pub fn Saver.losses(self) -> [Loss] { @personal_file.losses }

fn Saver.has_saved_all(self, app: App) -> Bool {
  @letter_error is none
    and @personal_error is none
    and @letter_file.holds(app.letter.text)
    and @personal_file.holds(app.speller.personal)
}

fn Saver.overwrite_letter(edit self, paths: Paths, edit app: App) {
  @letter_file.allow_overwrite(paths.letter) catch e {
    @letter_error = e
    return
  }

  @save(paths, edit app)
}

// The rows at the top of the screen, with the timer and the keys that save.
pub fn Saver.show(edit self, paths: Paths, edit app: App) {
  ui.row(gap: 2, padding: (1, 0), style: Style { reverse: true }, () => {
    ui.label(paths.letter.display(), width: :fill)
    ui.label(if @has_saved_all(app) { "saved" } else { "edited" })
  })

  if @letter_error is some(error) and error.reason is :changed {
    warn("Another program has changed the letter's file. Ctrl-O overwrites it with this one.")
    if ui.is_pressed(:char('o'), mods: :ctrl) { @overwrite_letter(paths, edit app) }
  } else if @letter_error is some(error) {
    warn("The letter isn't saved: {error}")
  }

  if @personal_error is some(error) { warn("Your dictionary can't be updated: {error}") }
  if @losses().last() is some(loss) { ui.text("{loss}", style: Style { color: :yellow }) }

  if ui.every("save", save_interval) { @save(paths, edit app) }
  if ui.is_pressed(:char('s'), mods: :ctrl) { @save(paths, edit app) }
  if ui.is_pressed(:char('q'), mods: :ctrl) {
    @save(paths, edit app)
    if @has_saved_all(app) { ui.quit() }
  }
}

fn warn(problem: Str) {
  ui.text("{problem} (Ctrl-C quits anyway.)", style: Style { color: :red, bold: true })
}
