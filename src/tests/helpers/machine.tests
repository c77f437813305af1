// Runs the real main on a simulated machine. Waiting there takes no time.
import extra/tui
import server/scenarios { HostProcess, becomes_true, read_file, start_command }
import /src/main
import /src/personal { Personal }
import /src/personal_text
import ./key_codes { quit, save }

pub fn on_machine(scene: fn()) {
  scenarios.run(
    main.main,
    autostart: false,
    settings: ["XDG_DATA_HOME=share"],
    files: [("words", "cat\ntea\nten\nthe\n")],
    scene,
  )
}

pub fn start_editor(letter: Str = "letter") -> HostProcess {
  editor = start_command("{letter} --words words -p mine", has_terminal: true)
  press(editor, "", "quit")
  editor
}

pub fn screen(editor: HostProcess) -> Text {
  var pane = tui.Pane.new(80, 24, 0)
  _ = pane.push(editor.terminal_output().bytes)
  pane.frame(0).text()
}

// Types the keys, and waits for the screen to show the text.
pub fn press(editor: HostProcess, keys: Str, expected: Str) {
  editor.type_text(keys)
  expect becomes_true(1s, () => screen(editor).contains(expected))
}

pub fn finish(editor: HostProcess, keys: Str = "") {
  editor.type_text(keys + quit)
  expect editor.wait_for_exit(1s) == 0
}

pub fn dictionary_in(name: Str) -> Personal? { personal_text.parse(try read_file(name)) }

// Saves, and waits for the dictionary's file to have just these entries.
pub fn expect_saved(editor: HostProcess, letter: Str, entries: Str) {
  editor.type_text(save)
  expect becomes_true(1s, () => {
    read_file("letter") == letter
      and dictionary_in("mine")?.entries() == personal_text.parse(entries).entries()
  })
}

pub fn copy_name(number: Int) -> Text { "share/spell/old-dictionary-{number}.txt" }

pub fn expect_told(editor: HostProcess, entries: Str, number: Int) {
  expect becomes_true(3s, () => screen(editor).contains(copy_name(number)))
  expect screen(editor).contains("removed or lowered {entries}")
}
