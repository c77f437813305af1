// spell LETTER
//
// An editor that checks spelling while you write.
import cli
import io
import screen_io { ScreenIo }
import terminal
import extra/term_ui as ui
import ./app { App }
import ./letter_file { LetterFile }
import ./saving { Paths, Saver }
import ./view

// Edits the text file LETTER, and checks its spelling as you write.
data Options { letter: cli.File }

Options is cli.Cli { letter as "LETTER" }

// How long the program has to finish after a signal such as SIGTERM.
const time_to_stop = 5s

type Failure { message: LogLine }

type State { app: App, saver: Saver }

fn load(paths: Paths) -> State {
  (letter_file, text) = LetterFile.open(paths.letter) catch e {
    fail Failure { message: "can't read the letter: {e}" }
  }

  State { app: App.new(text), saver: Saver.new(letter_file) }
}

// Takes over the terminal, runs the view until it ends, and then puts the terminal back.
fn run_on_screen(paths: Paths, edit state: State) -> ui.Ending {
  // Without the mouse, the terminal's own selecting and copying go on working.
  options = ui.Options { uses_mouse: false }
  (ending, received) = terminal.full_screen(time_to_stop, screen => with ScreenIo = screen.io() {
    ui.run(edit state, options, (edit draft, edit provider) => with ui.View = edit provider {
      draft.saver.show(paths, draft.app)
      view.show(edit draft.app)
    })
  }) catch e {
    fail Failure { message: "can't use the terminal: {e}" }
  }

  // If a signal stopped the program, it exits by that signal once main has returned.
  if received is some(signal) { Signals.exit_with_signal(signal) }
  ending
}

// What can't be saved is printed, so that it isn't lost.
fn save_or_print(paths: Paths, edit state: State) {
  state.saver.save(paths, state.app)
  if state.saver.letter_error is some(error) {
    Console.print(state.app.letter.text)
    fail Failure { message: "can't save the letter, so it's printed above: {error}" }
  }
}

fn run(options: Options) -> ui.Ending {
  paths = Paths { letter: options.letter.path() }
  var state = load(paths)
  ending = run_on_screen(paths, edit state)
  save_or_print(paths, edit state)
  ending
}

fn main() -> u8 {
  options = cli.read<Options>("spell") catch e { return cli.report(e) }
  ending = run(options) catch failure { return io.report(1, "spell: {failure.message}") }
  match ending {
    :quit => 0
    :interrupted => 130  // as a shell reports Ctrl-C
  }
}
