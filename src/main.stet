// spell LETTER --words FILE [--personal FILE]
//
// An editor that checks spelling while you write.
import cli
import io
import screen_io { ScreenIo }
import terminal
import extra/term_ui as ui
import ./app { App }
import ./copies
import ./letter_file { LetterFile }
import ./personal_file { PersonalFile }
import ./personal_text
import ./saving { Paths, Saver }
import ./speller { Speller }
import ./view
import ./word_list { WordList }

// Edits the text file LETTER, and checks its spelling as you write.
data Options {
  letter: cli.File,
  words: cli.File,      // the word list, with a word on each line
  personal: cli.File?,  // your dictionary, in place of ~/.local/share/spell/personal.txt
}

Options is cli.Cli {
  letter as "LETTER", words as "-w --words FILE", personal as "-p --personal FILE"
}

// How long the program has to finish after a signal such as SIGTERM.
const time_to_stop = 5s

type Failure { message: LogLine }

type State { app: App, saver: Saver, screen: view.Screen = :letter }

fn usual_personal_path() -> Path { "{copies.data_folder()}/personal.txt" }

fn paths_for(options: Options) -> Paths {
  personal = if options.personal is some(file) {
    file.path()
  } else {
    usual_personal_path() catch e {
      fail Failure { message: "there's nowhere to keep your dictionary, so give --personal: {e}" }
    }
  }

  letter = options.letter.path()
  words = options.words.path()

  // The word list has to exist already, and may be a pipe, whose name leads to no file.
  overlap = (is_one_file(letter, personal)
      or io.is_same_file(letter, words)
      or io.is_same_file(personal, words)) catch e {
    fail Failure { message: "{e}" }
  }

  if overlap {
    fail Failure { message: "the letter, the word list and your dictionary have to be three files" }
  }

  Paths { letter, personal }
}

// Where the names lead is compared too, since a file may not exist yet.
fn is_one_file(first: Path, second: Path) -> Bool {
  io.is_same_file(first, second) or (io.is_within(first, second) and io.is_within(second, first))
}

fn load_word_list(path: Path) -> WordList {
  text = io.read_text(path) catch e { fail Failure { message: "can't read the word list: {e}" } }
  listed = WordList.parse(text)
  if listed.is_empty() { fail Failure { message: "the word list has no words in it" } }
  listed
}

fn load(paths: Paths, word_list: Path) -> State {
  speller = Speller.new(load_word_list(word_list))
  (letter_file, text) = LetterFile.open(paths.letter) catch e {
    fail Failure { message: "can't read the letter: {e}" }
  }

  (personal_file, dictionary) = PersonalFile.open(paths.personal) catch e {
    fail Failure { message: "can't read your dictionary, {paths.personal}: {e}" }
  }

  var app = App.new(text, speller)
  app.set_personal(dictionary)
  State { app, saver: Saver.new(letter_file, personal_file) }
}

// Takes over the terminal, runs the view until it ends, and then puts the terminal back.
fn run_on_screen(paths: Paths, edit state: State) -> ui.Ending {
  // Without the mouse, the terminal's own selecting and copying go on working. Without Alt, a
  // letter that's typed straight after Esc isn't lost.
  options = ui.Options { uses_mouse: false, uses_alt: false }
  (ending, received) = terminal.full_screen(time_to_stop, screen => with ScreenIo = screen.io() {
    ui.run(edit state, options, (edit draft, edit provider) => with ui.View = edit provider {
      draft.saver.show(paths, edit draft.app)
      view.show(edit draft.screen, edit draft.app)
    })
  }) catch e {
    fail Failure { message: "can't use the terminal: {e}" }
  }

  // If a signal stopped the program, it exits by that signal once main has returned.
  if received is some(signal) { Signals.exit_with_signal(signal) }
  ending
}

// Returns what to tell the writer.
fn try_to_copy(what: Str, text: Str) -> LogLine {
  path = copies.save("unsaved-{what}", text) catch e {
    return "can't keep a copy of your {what}: {e}"
  }

  "there's a copy of your {what} in {path}"
}

// What can't be saved is copied to the data folder and printed, so that it isn't lost.
fn save_or_print(paths: Paths, edit state: State) {
  claim (any LetterFile.save(_, path, text) returned _ {
    path == paths.letter and text == (old state).app.letter.text
  }) or (fails and any Console.print(line) returned _ { line == (old state).app.letter.text })

  claim if succeeds { PersonalFile.sync returned _ }

  state.saver.save(paths, edit state.app)

  // The copies come first, since printing to a terminal that has closed can end the program.
  var reports = List<LogLine>()
  if state.saver.letter_error is not none {
    reports.push(try_to_copy("letter", state.app.letter.text))
  }

  if state.saver.personal_error is some(error) {
    dictionary = personal_text.format(state.app.speller.personal)
    reports.push(try_to_copy("dictionary", dictionary))
    Console.print(dictionary)
    Log.line("spell: can't save your dictionary, so it's printed above: {error}")
  }

  if state.saver.letter_error is some(error) {
    Console.print(state.app.letter.text)
    Log.line("spell: can't save the letter, so it's printed above: {error}")
  }

  // The screen has only shown the latest of these, and none that came as it closed.
  for loss in state.saver.losses() { Log.line("spell: {loss}") }
  for report in reports { Log.line("spell: {report}") }
  if not reports.is_empty() { fail Failure { message: "some of your work isn't saved" } }
}

fn run(options: Options) -> ui.Ending {
  claim after run_on_screen returned _ { save_or_print called }
  claim after run_on_screen failed _ { save_or_print called }
  claim if succeeds { save_or_print returned _ }

  paths = paths_for(options)
  var state = load(paths, options.words.path())

  // The terminal may fail after something has been typed.
  ending = run_on_screen(paths, edit state) catch failure {
    save_or_print(paths, edit state)
    fail failure
  }

  save_or_print(paths, edit state)
  ending
}

fn main() -> u8 {
  options = cli.read<Options>("spell") catch e { return cli.report(e) }
  ending = run(options) catch failure { return io.report(1, "spell: {failure.message}") }
  match ending {
    :quit => 0
    :interrupted => 130  // as a shell reports Ctrl-C
  }
}
