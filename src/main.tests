// These tests run the real main on a simulated machine. Waiting there takes no time.
import server/scenarios {
  HostProcess, becomes_true, read_file, remove_file, run_command, start_command, write_file,
}
import ./tests/helpers/key_codes { backspace, escape, pasted, quit, redo, save, undo }
import ./tests/helpers/machine {
  copy_name, dictionary_in, expect_saved, expect_told, finish, on_machine, press, screen,
  start_editor,
}
import ./tests/helpers/samples { sample_words }

test "a letter typed straight after Esc isn't lost" with scenarios {
  on_machine(() => {
    finish(start_editor(), "teh\t{escape}n")
    expect read_file("letter") == "tehn"
  })
}

test "a slip onto a mark is learned in one run, and corrected and put back in the next"
    with scenarios {
  on_machine(() => {
    write_file("words", sample_words)
    finish(start_editor("one"), "ti,e\t\r ".repeat(3))
    expect read_file("mine") is some(text) and text.ends_with("\nti,e -> time, accepted 3\n")

    editor = start_editor("two")
    press(editor, "Ti,e ", "Time")
    press(editor, backspace + save, "Tab fixes")
    expect becomes_true(1s, () => read_file("two") == "Ti,e ")
    finish(editor, "{backspace} ")
    expect read_file("two") == "Ti,e "
  })
}

test "undo goes back across saves, to the letter as this run opened it" with scenarios {
  on_machine(() => {
    write_file("letter", "dear sir thank you")
    editor = start_editor()
    press(editor, backspace.repeat(4) + save, "dear sir thank\n")
    expect becomes_true(1s, () => read_file("letter") == "dear sir thank")
    scenarios.wait(3s)
    press(editor, backspace.repeat(6) + pasted(" my friend"), "dear sir my friend\n")
    press(editor, undo, "dear sir\n")
    press(editor, undo, "dear sir thank you\n")
    finish(editor)
    expect read_file("letter") == "dear sir thank you"

    next = start_editor()
    press(next, undo, "Nothing to undo.")
    press(next, redo, "Nothing to redo.")
  })
}

test "the hints fit in 80 columns" with scenarios {
  on_machine(() => {
    hints = screen(start_editor())
      .lines()
      .first_where(line => line.contains("Tab"))
      .map(line => copy line)
    expect hints is some(line)
      and line.ends_with("quit")
      and ["Ctrl-Z undo", "Ctrl-Y redo"].all(hint => line.contains(hint))
  })
}

test "a wrong choice is unlearned, and no copy is made" with scenarios {
  on_machine(() => {
    write_file("words", sample_words)
    editor = start_editor()
    editor.type_text("yhe\t\r")
    expect_saved(editor, "he", "yhe -> he, accepted 1")
    press(editor, undo, "Undid correcting \"yhe\" to \"he\".")
    press(editor, "\t", "2 the")
    finish(editor, "2")
    expect dictionary_in("mine")?.entries()
      == personal_text.parse("yhe -> the, accepted 1").entries()
    expect read_file("letter") == "the" and read_file(copy_name(1)) is none
  })
}

test "undo takes one off the count that another program has left" with scenarios {
  on_machine(() => {
    write_file("words", sample_words)
    write_file("mine", "teh -> the, accepted 2")
    editor = start_editor()
    press(editor, "teh\t\r", "from now on")
    editor.type_text("{undo} ")
    expect_saved(editor, "teh ", "teh -> the, accepted 2")
    editor.type_text("\t\r")
    expect_saved(editor, "the ", "teh -> the, accepted 3")

    write_file("mine", "teh -> the, accepted 7, never")
    scenarios.wait(3s)
    editor.type_text(undo)
    expect_saved(editor, "teh ", "teh -> the, accepted 6, never")
    editor.type_text(redo)
    expect_saved(editor, "the ", "teh -> the, accepted 7, never")
    expect read_file(copy_name(1)) is none
  })
}

test "a step whose count another program has lowered to 0 leaves the dictionary alone for good"
    with scenarios {
  on_machine(() => {
    editor = start_editor()
    editor.type_text("teh\t\r")
    expect_saved(editor, "the", "teh -> the, accepted 1")
    write_file("mine", "teh -> the")
    expect_told(editor, "1 entry", 1)
    editor.type_text(undo)
    expect_saved(editor, "teh", "teh -> the")

    write_file("mine", "teh -> the, accepted 2")
    scenarios.wait(3s)
    for (key, letter) in [(redo, "the"), (undo, "teh")] {
      editor.type_text(key)
      expect_saved(editor, letter, "teh -> the, accepted 2")
    }
  })
}

test "two editors that save at once keep one's undo and the other's new word" with scenarios {
  on_machine(() => {
    first = start_editor()
    first.type_text("zorb\t+")
    expect_saved(first, "zorb", "zorb")
    second = start_editor("two")
    first.type_text(undo + quit)
    second.type_text("quux\t+{quit}")
    expect first.wait_for_exit(5s) == 0 and second.wait_for_exit(5s) == 0
    expect dictionary_in("mine")?.words.keys() == ["quux"]
  })
}

test "a \"never\" that's added along with a bad line outlasts an acceptance" with scenarios {
  on_machine(() => {
    write_file("words", sample_words)
    write_file("mine", "teh -> the, accepted 2")
    editor = start_editor()
    write_file("mine", "teh -> the, accepted 2, never\nNew York")
    press(editor, save, "line 2 isn't a word")
    press(editor, "teh\t\r", "from now on")
    write_file("mine", "teh -> the, accepted 2, never")
    expect_saved(editor, "the", "teh -> the, accepted 3, never")
    finish(editor, " teh ")
    expect read_file("letter") == "the teh "
  })
}

test "a \"never\" that's added just before an undo stands, with the editor's count" with scenarios {
  on_machine(() => {
    write_file("words", sample_words)
    write_file("mine", "teh -> the, accepted 1")
    editor = start_editor()
    editor.type_text("teh\t\r")
    expect_saved(editor, "the", "teh -> the, accepted 2")
    write_file("mine", "teh -> the, accepted 9, never")
    editor.type_text(undo)
    expect_saved(editor, "teh", "teh -> the, accepted 1, never")
  })
}
