// These tests run the real main on a simulated machine. Waiting there takes no time.
import extra/tui
import server/scenarios {
  HostProcess, becomes_true, read_file, run_command, start_command, write_file,
}

const save = "\x13"
const quit = "\x11"
const overwrite = "\x0f"
const interrupt = "\x03"

fn on_machine(scene: fn()) {
  scenarios.run(main, autostart: false, files: [("words", "cat\ntea\nten\nthe\n")], scene)
}

fn screen(editor: HostProcess) -> Text {
  var pane = tui.Pane.new(80, 24, 0)
  _ = pane.push(editor.terminal_output().bytes)
  pane.frame(0).text()
}

// Types the keys, and waits for the screen to show the text.
fn press(editor: HostProcess, keys: Str, expected: Str) {
  editor.type_text(keys)
  expect becomes_true(1s, () => screen(editor).contains(expected))
}

fn start_editor(letter: Str = "letter") -> HostProcess {
  editor = start_command("{letter} --words words", has_terminal: true)
  press(editor, "", "quit")
  editor
}

fn finish(editor: HostProcess, keys: Str = "") {
  editor.type_text(keys + quit)
  expect editor.wait_for_exit(1s) == 0
}

test "a letter is saved, and carried on later" with scenarios {
  on_machine(() => {
    finish(start_editor(), "Dear Sir,\r")
    finish(start_editor(), "Thanks.")
    expect read_file("letter") == "Dear Sir,\nThanks."
  })
}

test "the letter saves itself, so a power cut loses only the last moments" with scenarios {
  on_machine(() => {
    editor = start_editor()
    press(editor, "Dear", "edited")
    expect becomes_true(3s, () => screen(editor).contains("saved"))
    scenarios.power_loss()
    expect read_file("letter") == "Dear"
  })
}

test "Ctrl-C and a closed window save the letter too" with scenarios {
  on_machine(() => {
    first = start_editor()
    first.type_text("one {interrupt}")
    expect first.wait_for_exit(1s) == 130

    second = start_editor()
    press(second, "two", "one two")
    second.signal(:hup)
    _ = second.wait_for_exit(1s)
    expect read_file("letter") == "one two"
  })
}

test "two editors on one letter don't overwrite each other unless told to" with scenarios {
  on_machine(() => {
    first = start_editor()
    second = start_editor()
    finish(first, "first")
    press(second, "second{quit}", "Another program has changed")
    expect read_file("letter") == "first"

    finish(second, overwrite)
    expect read_file("letter") == "second"
  })
}

test "a letter that can't be saved is printed at the end" with scenarios {
  on_machine(() => {
    editor = start_editor("no-folder/letter")
    press(editor, "Dear Sir{save}", "The letter isn't saved")
    editor.type_text(interrupt)
    expect editor.wait_for_exit(1s) == 1
    expect screen(editor).contains("Dear Sir")
  })
}

test "a file that isn't text is refused" with scenarios {
  on_machine(() => {
    write_file("letter", [0xff, 0xfe])
    result = run_command("letter --words words")
    expect result.exit_code == 1 and result.stderr.contains("can't read the letter")
  })
}

test "it says so if there's no terminal" with scenarios {
  on_machine(() => {
    result = run_command("letter --words words")
    expect result.exit_code == 1 and result.stderr.contains("can't use the terminal")
  })
}

test "a word list that's missing or empty is refused" with scenarios {
  on_machine(() => {
    write_file("empty", "\n")
    expect run_command("letter --words missing").stderr.contains("can't read the word list")
    expect run_command("letter --words empty").stderr.contains("has no words")
  })
}
