// spell LETTER --words FILE
//
// An editor that checks spelling while you write.
import cli
import io
import screen_io { ScreenIo }
import terminal
import extra/term_ui as ui
import ./app { App }
import ./letter_file { LetterFile }
import ./saving { Paths, Saver }
import ./speller { Speller }
import ./view
import ./word_list { WordList }

// Edits the text file LETTER, and checks its spelling as you write.
data Options {
  letter: cli.File,
  words: cli.File,  // the word list, with a word on each line
}

Options is cli.Cli { letter as "LETTER", words as "-w --words FILE" }

// How long the program has to finish after a signal such as SIGTERM.
const time_to_stop = 5s

type Failure { message: LogLine }

type State { app: App, saver: Saver }

fn load_word_list(path: Path) -> WordList {
  text = io.read_text(path) catch e { fail Failure { message: "can't read the word list: {e}" } }
  listed = WordList.parse(text)
  if listed.is_empty() { fail Failure { message: "the word list has no words in it" } }
  listed
}

fn load(paths: Paths, word_list: Path) -> State {
  speller = Speller.new(load_word_list(word_list))
  (letter_file, text) = LetterFile.open(paths.letter) catch e {
    fail Failure { message: "can't read the letter: {e}" }
  }

  State { app: App.new(text, speller), saver: Saver.new(letter_file) }
}

// Takes over the terminal, runs the view until it ends, and then puts the terminal back.
fn run_on_screen(paths: Paths, edit state: State) -> ui.Ending {
  // Without the mouse, the terminal's own selecting and copying go on working.
  options = ui.Options { uses_mouse: false }
  (ending, received) = terminal.full_screen(time_to_stop, screen => with ScreenIo = screen.io() {
    ui.run(edit state, options, (edit draft, edit provider) => with ui.View = edit provider {
      draft.saver.show(paths, draft.app)
      view.show(edit draft.app)
    })
  }) catch e {
    fail Failure { message: "can't use the terminal: {e}" }
  }

  // If a signal stopped the program, it exits by that signal once main has returned.
  if received is some(signal) { Signals.exit_with_signal(signal) }
  ending
}

// What can't be saved is printed, so that it isn't lost.
fn save_or_print(paths: Paths, edit state: State) {
  state.saver.save(paths, state.app)
  if state.saver.letter_error is some(error) {
    Console.print(state.app.letter.text)
    fail Failure { message: "can't save the letter, so it's printed above: {error}" }
  }
}

fn run(options: Options) -> ui.Ending {
  paths = Paths { letter: options.letter.path() }
  var state = load(paths, options.words.path())
  ending = run_on_screen(paths, edit state)
  save_or_print(paths, edit state)
  ending
}

fn main() -> u8 {
  options = cli.read<Options>("spell") catch e { return cli.report(e) }
  ending = run(options) catch failure { return io.report(1, "spell: {failure.message}") }
  match ending {
    :quit => 0
    :interrupted => 130  // as a shell reports Ctrl-C
  }
}
