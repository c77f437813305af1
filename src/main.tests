// These tests run the real main on a simulated machine. Waiting there takes no time.
import server/scenarios {
  HostProcess, becomes_true, read_file, remove_file, run_command, start_command, write_file,
}
import ./tests/helpers/key_codes { backspace, escape, quit, redo, save, undo }
import ./tests/helpers/machine { expect_saved, finish, on_machine, press, screen, start_editor }
import ./tests/helpers/samples { sample_words }

test "a letter typed straight after Esc isn't lost" with scenarios {
  on_machine(() => {
    finish(start_editor(), "teh\t{escape}n")
    expect read_file("letter") == "tehn"
  })
}

test "a slip onto a mark is learned in one run, and corrected and put back in the next"
    with scenarios {
  on_machine(() => {
    write_file("words", sample_words)
    finish(start_editor("one"), "ti,e\t\r ".repeat(3))
    expect read_file("mine") is some(text) and text.ends_with("\nti,e -> time, accepted 3\n")

    editor = start_editor("two")
    press(editor, "Ti,e ", "Time")
    press(editor, backspace + save, "Tab fixes")
    expect becomes_true(1s, () => read_file("two") == "Ti,e ")
    finish(editor, "{backspace} ")
    expect read_file("two") == "Ti,e "
  })
}

test "the hints fit in 80 columns" with scenarios {
  on_machine(() => {
    hints = screen(start_editor())
      .lines()
      .first_where(line => line.contains("Tab"))
      .map(line => copy line)
    expect hints is some(line)
      and line.ends_with("quit")
      and ["Ctrl-Z undo", "Ctrl-Y redo"].all(hint => line.contains(hint))
  })
}

test "a \"never\" that's added along with a bad line outlasts an acceptance" with scenarios {
  on_machine(() => {
    write_file("words", sample_words)
    write_file("mine", "teh -> the, accepted 2")
    editor = start_editor()
    write_file("mine", "teh -> the, accepted 2, never\nNew York")
    press(editor, save, "line 2 isn't a word")
    press(editor, "teh\t\r", "from now on")
    write_file("mine", "teh -> the, accepted 2, never")
    expect_saved(editor, "the", "teh -> the, accepted 3, never")
    finish(editor, " teh ")
    expect read_file("letter") == "the teh "
  })
}

test "a \"never\" that's added just before an undo stands, with the editor's count" with scenarios {
  on_machine(() => {
    write_file("words", sample_words)
    write_file("mine", "teh -> the, accepted 1")
    editor = start_editor()
    editor.type_text("teh\t\r")
    expect_saved(editor, "the", "teh -> the, accepted 2")
    write_file("mine", "teh -> the, accepted 9, never")
    editor.type_text(undo)
    expect_saved(editor, "teh", "teh -> the, accepted 1, never")
  })
}
