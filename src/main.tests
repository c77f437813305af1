// These tests run the real main on a simulated machine. Waiting there takes no time.
import server/scenarios {
  HostProcess, becomes_true, read_file, remove_file, run_command, start_command, write_file,
}
import ./tests/helpers/key_codes { backspace, save }
import ./tests/helpers/machine { finish, on_machine, press, start_editor }
import ./tests/helpers/samples { sample_words }

test "a slip onto a mark is learned in one run, and corrected and put back in the next"
    with scenarios {
  on_machine(() => {
    write_file("words", sample_words)
    finish(start_editor("one"), "ti,e\t\r ".repeat(3))
    expect read_file("mine") is some(text) and text.ends_with("\nti,e -> time, accepted 3\n")

    editor = start_editor("two")
    press(editor, "Ti,e ", "Time")
    press(editor, backspace + save, "Tab fixes")
    expect becomes_true(1s, () => read_file("two") == "Ti,e ")
    finish(editor, "{backspace} ")
    expect read_file("two") == "Ti,e "
  })
}
