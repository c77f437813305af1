// These tests run the real main on a simulated machine. Waiting there takes no time.
import server/scenarios {
  HostProcess, becomes_true, read_file, remove_file, run_command, start_command, write_file,
}
import ./tests/helpers/key_codes {
  backspace, delete, escape, interrupt, open_dictionary, overwrite, pasted, quit, redo, save, undo,
}
import ./tests/helpers/machine {
  copy_name, dictionary_in, expect_saved, expect_told, finish, on_machine, press, screen,
  start_editor,
}
import ./tests/helpers/samples { sample_words }

test "a letter is saved, and carried on later" with scenarios {
  on_machine(() => {
    finish(start_editor(), "Dear Sir,\r")
    finish(start_editor(), "Thanks.")
    expect read_file("letter") == "Dear Sir,\nThanks."
  })
}

test "the letter saves itself, so a power cut loses only the last moments" with scenarios {
  on_machine(() => {
    editor = start_editor()
    press(editor, "Dear", "edited")
    expect becomes_true(3s, () => screen(editor).contains("saved"))
    scenarios.power_loss()
    expect read_file("letter") == "Dear"
  })
}

test "Ctrl-C and a closed window save the letter too" with scenarios {
  on_machine(() => {
    first = start_editor()
    first.type_text("one {interrupt}")
    expect first.wait_for_exit(1s) == 130

    second = start_editor()
    press(second, "two", "one two")
    second.signal(:hup)
    _ = second.wait_for_exit(1s)
    expect read_file("letter") == "one two"
  })
}

test "two editors on one letter don't overwrite each other unless told to" with scenarios {
  on_machine(() => {
    first = start_editor()
    second = start_editor()
    finish(first, "first")
    press(second, "second{quit}", "Another program has changed")
    expect read_file("letter") == "first"

    finish(second, overwrite)
    expect read_file("letter") == "second"
  })
}

test "a letter whose file is changed or deleted isn't lost, even if nothing was typed"
    with scenarios {
  on_machine(() => {
    write_file("letter", "Dear Sir")
    editor = start_editor()
    theirs: Text? = each("other", "", none)
    if theirs is some(text) { write_file("letter", text) } else { remove_file("letter") }
    press(editor, save + quit, "Another program has changed")
    expect screen(editor).contains("edited") and read_file("letter") == theirs

    if each(true, false) {
      finish(editor, overwrite)
      expect read_file("letter") == "Dear Sir"
    } else {
      editor.type_text(interrupt)
      expect editor.wait_for_exit(1s) == 1 and screen(editor).contains("Dear Sir")
      expect read_file("letter") == theirs
    }
  })
}

test "the warning about a changed letter comes and goes without a key" with scenarios {
  on_machine(() => {
    write_file("letter", "Dear Sir")
    editor = start_editor()
    write_file("letter", "other")
    expect becomes_true(3s, () => screen(editor).contains("Another program has changed"))
    write_file("letter", "Dear Sir")
    expect becomes_true(3s, () => not screen(editor).contains("Another program has changed"))
    finish(editor)
  })
}

test "a letter that can't be saved is printed at the end" with scenarios {
  on_machine(() => {
    editor = start_editor("no-folder/letter")
    press(editor, "Dear Sir{save}", "The letter isn't saved")
    editor.type_text(interrupt)
    expect editor.wait_for_exit(1s) == 1
    expect screen(editor).contains("Dear Sir")
  })
}

test "a letter that can't be saved outlasts a closed window" with scenarios {
  on_machine(() => {
    editor = start_editor()
    write_file("letter", "other")
    press(editor, "Dear Sir{save}", "Another program has changed")
    editor.close_output()
    editor.signal(:hup)
    expect editor.wait_for_exit(5s) is not none
    expect read_file("letter") == "other"
    expect read_file("share/spell/unsaved-letter-1.txt") == "Dear Sir"
  })
}

type Trouble = no_trouble | ruined | no_folder
type Exit = ctrl_c | terminated | window_closed

fn path_with(trouble: Trouble, name: Str) -> Text {
  if trouble is :no_folder { "no-folder/{name}" } else { name }
}

fn end_by(editor: HostProcess, exit: Exit) {
  match exit {
    :ctrl_c => editor.type_text(interrupt)
    :terminated => editor.signal(:term)
    :window_closed => {
      editor.close_output()
      editor.signal(:hup)
    }
  }
}

test "however two editors end at once, each letter and each new word is in one file"
    with scenarios {
  on_machine(() => {
    (for_letter, for_dictionary) = (each(Trouble.all), each(Trouble.all))
    exit = each(Exit.all)
    names = ["zorb", "quux"]
    var editors = List<HostProcess>()
    for name in names {
      letter = path_with(for_letter, "{name}.letter")
      mine = path_with(for_dictionary, "{name}.words")
      editor = start_command("{letter} -w words -p {mine}", has_terminal: true)
      press(editor, "", "quit")
      if for_letter is :ruined { write_file(letter, [0xff]) }
      if for_dictionary is :ruined { write_file(mine, [0xff]) }
      press(editor, "{name}\t+ the cat", "{name} the cat")
      editors.push(editor)
    }

    for editor in editors { end_by(editor, exit) }
    for editor in editors { expect editor.wait_for_exit(5s) is not none }
    for name in names {
      expect scenarios.count_files_containing("{name} the cat") == 1
      expect scenarios.count_files_containing("{name}\n") == 1
    }
  })
}

test "a file that isn't text is refused" with scenarios {
  on_machine(() => {
    write_file("letter", [0xff, 0xfe])
    result = run_command("letter --words words -p mine")
    expect result.exit_code == 1 and result.stderr.contains("can't read the letter")
  })
}

test "it says so if there's no terminal" with scenarios {
  on_machine(() => {
    result = run_command("letter --words words -p mine")
    expect result.exit_code == 1 and result.stderr.contains("can't use the terminal")
    expect read_file("letter") is none and read_file("mine") is none
  })
}

test "a word list that's missing or empty is refused" with scenarios {
  on_machine(() => {
    write_file("empty", "\n")
    expect run_command("letter --words missing -p mine").stderr.contains("can't read the word list")
    expect run_command("letter --words empty -p mine").stderr.contains("has no words")
  })
}

test "what's learned in one letter is used in the next" with scenarios {
  on_machine(() => {
    finish(start_editor("one"), "teh\t3 zorb\t+")
    expect read_file("mine") is some(text) and text.ends_with("zorb\nteh -> tea, accepted 1\n")
    press(start_editor("two"), "teh zorb\t", "1 tea")
  })
}

test "a save between a correction and Backspace doesn't stop it being put back" with scenarios {
  on_machine(() => {
    write_file("mine", "teh -> the, always")
    editor = start_editor()
    press(editor, "teh ", "Corrected")
    write_file("mine", "zorb\nteh -> the, always")
    scenarios.wait(3s)
    expect read_file("letter") == "the "
    finish(editor, "{backspace}{backspace} teh ")
    expect read_file("letter") == "teh the "
  })
}

test "a letter typed straight after Esc isn't lost" with scenarios {
  on_machine(() => {
    finish(start_editor(), "teh\t{escape}n")
    expect read_file("letter") == "tehn"
  })
}

test "two editors at once both add to the dictionary" with scenarios {
  on_machine(() => {
    first = start_editor("one")
    second = start_editor("two")
    first.type_text("zorb\t+{quit}")
    second.type_text("quux\t+{quit}")
    expect first.wait_for_exit(5s) == 0 and second.wait_for_exit(5s) == 0
    expect read_file("mine") is some(text) and text.ends_with("quux\nzorb\n")
  })
}

test "an edit by hand takes effect while the editor runs" with scenarios {
  on_machine(() => {
    editor = start_editor()
    write_file("mine", "zorb")
    scenarios.wait(3s)
    press(editor, "zorb\t", "no unknown words")
  })
}

test "a dictionary with a bad line is never overwritten" with scenarios {
  on_machine(() => {
    editor = start_editor()
    write_file("mine", "two words")
    press(editor, "zorb\t+{quit}", "line 1 isn't a word")
    editor.type_text(interrupt)
    expect editor.wait_for_exit(1s) == 1 and screen(editor).contains("zorb")
    expect read_file("mine") == "two words" and read_file("letter") == "zorb"
    expect run_command("letter --words words -p mine").stderr.contains("line 1 isn't a word")
  })
}

test "a dictionary whose file is deleted is written again" with scenarios {
  on_machine(() => {
    write_file("mine", "ann\n")
    editor = start_editor()
    remove_file("mine")
    (keys, expected) = each(("", "ann\n"), ("zorb\t+", "ann\nzorb\n"))
    finish(editor, keys)
    expect read_file("mine") == expected
  })
}

test "a dictionary whose file is ruined is printed, even if nothing was learned" with scenarios {
  on_machine(() => {
    write_file("mine", "zorb\n")
    editor = start_editor()
    write_file("mine", [0xff, 0xfe])
    press(editor, quit, "Your dictionary can't be updated")
    expect screen(editor).contains("edited")
    editor.type_text(interrupt)
    expect editor.wait_for_exit(1s) == 1 and screen(editor).contains("zorb")
  })
}

test "one file can't be used for two things" with scenarios {
  on_machine(() => {
    for arguments in ["./words -w words -p mine", "new -w words -p new", "new -w words -p words"] {
      expect run_command(arguments).stderr.contains("three files")
    }
  })
}

test "a new letter can't be the dictionary under another name" with scenarios {
  on_machine(() => {
    for arguments in ["new -w words -p ./new", "./new -w words -p new", "new -w words -p .//new"] {
      expect run_command(arguments).stderr.contains("three files")
    }
  })
}

test "Enter removes the entry that was named, though the file has changed since" with scenarios {
  on_machine(() => {
    write_file("mine", "Anna\nBrno\nZoë\n")
    editor = start_editor()
    press(editor, open_dictionary + delete, "Remove \"Anna\"?")
    write_file("mine", "Anna\nBrno\nZoë\nAbel\n")
    expect becomes_true(3s, () => screen(editor).contains("Abel"))
    finish(editor, "\r")
    expect read_file("mine") == "Abel\nBrno\nZoë\n"
    expect scenarios.count_files_containing("Brno") == 1
  })
}

test "an old file that's saved over the dictionary wins, once there's a copy" with scenarios {
  on_machine(() => {
    write_file("mine", "Anna\nBrno\nteh -> the, accepted 5\n")
    editor = start_editor()
    write_file("mine", "Anna\nZoë\nteh -> the, accepted 2\n")
    expect_told(editor, "2 entries", 1)
    press(editor, open_dictionary, "Zoë")
    expect not screen(editor).contains("Brno")

    write_file("mine", "")
    expect_told(editor, "3 entries", 2)
    expect not screen(editor).contains("Anna")
    finish(editor)
    expect read_file(copy_name(1)) == "Anna\nBrno\nteh -> the, accepted 5\n"
    expect read_file(copy_name(2)) == "Anna\nZoë\nteh -> the, accepted 2\n"
    expect read_file(copy_name(3)) is none and read_file("mine") == ""
  })
}

test "a file that takes \"never\" off an entry has lowered it, which counts once" with scenarios {
  on_machine(() => {
    write_file("mine", "teh -> the, accepted 5, never\n")
    editor = start_editor()
    changed = "teh -> the, accepted " + each("5", "9", "4", "5, always") + "\n"
    write_file("mine", changed)
    expect_told(editor, "1 entry", 1)
    press(editor, undo, "Nothing to undo.")
    finish(editor)
    expect read_file(copy_name(1)) == "teh -> the, accepted 5, never\n"
    expect read_file("mine") == changed
  })
}

const full_dictionary = "# mine\nAnna\nteh -> the, accepted 5, always\n"

table Rewrite    | text: Str                             | lost: Int {
  emptied        | ""                                    | 2
  word_gone      | "teh -> the, accepted 5"              | 1
  word_respelled | "anna\nteh -> the, accepted 5"        | 1
  fix_respelled  | "Anna\nteh -> The, accepted 9"        | 1
  lowered        | "Anna\nteh -> the, accepted 4"        | 1
  raised         | "Anna\nteh -> the, accepted 6"        | 0
  marked         | "Anna\nteh -> the, accepted 5, never" | 0
  added_to       | "Teh -> the, accepted 5\nteh -> the\nAbel\nAnna\n#" | 0
}

// Ends the editor, which first sees a change to the file at its timer, at a key or as it ends.
fn end_in_every_way(editor: HostProcess) {
  match each(0..4) {
    0 => scenarios.wait(7s)
    1 => editor.type_text(save + save)
    2 => return finish(editor)
    else => {}
  }

  editor.type_text(interrupt)
  expect editor.wait_for_exit(1s) == 130
}

test "whenever a change is taken in, there's one copy if it loses anything, and he's told"
    with scenarios {
  on_machine(() => {
    write_file("mine", full_dictionary)
    editor = start_editor()
    has_unsaved_word = each(true, false)
    if has_unsaved_word { press(editor, "zorb\t+", "now in your dictionary") }
    rewrite = each(Rewrite.all)
    write_file("mine", rewrite.text)
    end_in_every_way(editor)

    added = if has_unsaved_word { "\nzorb" } else { "" }
    expect dictionary_in("mine") == personal_text.parse(rewrite.text + added)
    expect read_file(copy_name(2)) is none
    if rewrite.lost == 0 {
      expect read_file(copy_name(1)) is none
    } else {
      expect dictionary_in(copy_name(1)) == personal_text.parse(full_dictionary + added)
      told = screen(editor).replace("\n", "")
      expect told.contains("removed or lowered {rewrite.lost}") and told.contains(copy_name(1))
    }
  })
}

test "while no copy can be written, the editor keeps its entries and leaves the file alone"
    with scenarios {
  on_machine(() => {
    write_file("share/spell", "a file in place of the folder")
    write_file("mine", "Anna\n")
    editor = start_editor()
    (keys, added) = each(("", ""), ("zorb\t+ ", "zorb\n"))
    press(editor, "{keys}Anna", "Anna")
    write_file("mine", "")
    press(editor, quit, "Your dictionary can't be updated")
    scenarios.wait(5s)
    press(editor, "\t", "no unknown words")
    expect read_file("mine") == ""

    if each(true, false) {
      remove_file("share/spell")
      finish(editor)
      expect read_file(copy_name(1)) == "Anna\n{added}" and read_file("mine") == added
    } else {
      editor.type_text(interrupt)
      expect editor.wait_for_exit(1s) == 1 and screen(editor).contains("Anna")
      expect read_file("mine") == ""
    }
  })
}

test "two editors that take in a loss at once each keep a copy of their own" with scenarios {
  on_machine(() => {
    write_file("mine", "Anna\n")
    first = start_editor("one")
    second = start_editor("two")
    write_file("mine", "")
    first.type_text("zorb\t+{quit}")
    second.type_text("quux\t+{quit}")
    expect first.wait_for_exit(5s) == 0 and second.wait_for_exit(5s) == 0
    expect read_file("mine") == "quux\nzorb\n"
    expect [1, 2, 3].filter_map(number => read_file(copy_name(number))).sorted()
      == ["Anna\nquux\n", "Anna\nzorb\n"]
  })
}

test "a slip onto a mark is learned in one run, and corrected and put back in the next"
    with scenarios {
  on_machine(() => {
    write_file("words", sample_words)
    finish(start_editor("one"), "ti,e\t\r ".repeat(3))
    expect read_file("mine") is some(text) and text.ends_with("\nti,e -> time, accepted 3\n")

    editor = start_editor("two")
    press(editor, "Ti,e ", "Time")
    press(editor, backspace + save, "Tab fixes")
    expect becomes_true(1s, () => read_file("two") == "Ti,e ")
    finish(editor, "{backspace} ")
    expect read_file("two") == "Ti,e "
  })
}

test "undo goes back across saves, to the letter as this run opened it" with scenarios {
  on_machine(() => {
    write_file("letter", "dear sir thank you")
    editor = start_editor()
    press(editor, backspace.repeat(4) + save, "dear sir thank\n")
    expect becomes_true(1s, () => read_file("letter") == "dear sir thank")
    scenarios.wait(3s)
    press(editor, backspace.repeat(6) + pasted(" my friend"), "dear sir my friend\n")
    press(editor, undo, "dear sir\n")
    press(editor, undo, "dear sir thank you\n")
    finish(editor)
    expect read_file("letter") == "dear sir thank you"

    next = start_editor()
    press(next, undo, "Nothing to undo.")
    press(next, redo, "Nothing to redo.")
  })
}

test "the hints fit in 80 columns" with scenarios {
  on_machine(() => {
    hints = screen(start_editor())
      .lines()
      .first_where(line => line.contains("Tab"))
      .map(line => copy line)
    expect hints is some(line)
      and line.ends_with("quit")
      and ["Ctrl-Z undo", "Ctrl-Y redo"].all(hint => line.contains(hint))
  })
}

test "a wrong choice is unlearned, and no copy is made" with scenarios {
  on_machine(() => {
    write_file("words", sample_words)
    editor = start_editor()
    editor.type_text("yhe\t\r")
    expect_saved(editor, "he", "yhe -> he, accepted 1")
    press(editor, undo, "Undid correcting \"yhe\" to \"he\".")
    press(editor, "\t", "2 the")
    finish(editor, "2")
    expect dictionary_in("mine")?.entries()
      == personal_text.parse("yhe -> the, accepted 1").entries()
    expect read_file("letter") == "the" and read_file(copy_name(1)) is none
  })
}

test "undo takes one off the count that another program has left" with scenarios {
  on_machine(() => {
    write_file("words", sample_words)
    write_file("mine", "teh -> the, accepted 2")
    editor = start_editor()
    press(editor, "teh\t\r", "from now on")
    editor.type_text("{undo} ")
    expect_saved(editor, "teh ", "teh -> the, accepted 2")
    editor.type_text("\t\r")
    expect_saved(editor, "the ", "teh -> the, accepted 3")

    write_file("mine", "teh -> the, accepted 7, never")
    scenarios.wait(3s)
    editor.type_text(undo)
    expect_saved(editor, "teh ", "teh -> the, accepted 6, never")
    editor.type_text(redo)
    expect_saved(editor, "the ", "teh -> the, accepted 7, never")
    expect read_file(copy_name(1)) is none
  })
}

test "a step whose count another program has lowered to 0 leaves the dictionary alone for good"
    with scenarios {
  on_machine(() => {
    editor = start_editor()
    editor.type_text("teh\t\r")
    expect_saved(editor, "the", "teh -> the, accepted 1")
    write_file("mine", "teh -> the")
    expect_told(editor, "1 entry", 1)
    editor.type_text(undo)
    expect_saved(editor, "teh", "teh -> the")

    write_file("mine", "teh -> the, accepted 2")
    scenarios.wait(3s)
    for (key, letter) in [(redo, "the"), (undo, "teh")] {
      editor.type_text(key)
      expect_saved(editor, letter, "teh -> the, accepted 2")
    }
  })
}

test "two editors that save at once keep one's undo and the other's new word" with scenarios {
  on_machine(() => {
    first = start_editor()
    first.type_text("zorb\t+")
    expect_saved(first, "zorb", "zorb")
    second = start_editor("two")
    first.type_text(undo + quit)
    second.type_text("quux\t+{quit}")
    expect first.wait_for_exit(5s) == 0 and second.wait_for_exit(5s) == 0
    expect dictionary_in("mine")?.words.keys() == ["quux"]
  })
}

test "a \"never\" that's added along with a bad line outlasts an acceptance" with scenarios {
  on_machine(() => {
    write_file("words", sample_words)
    write_file("mine", "teh -> the, accepted 2")
    editor = start_editor()
    write_file("mine", "teh -> the, accepted 2, never\nNew York")
    press(editor, save, "line 2 isn't a word")
    press(editor, "teh\t\r", "from now on")
    write_file("mine", "teh -> the, accepted 2, never")
    expect_saved(editor, "the", "teh -> the, accepted 3, never")
    finish(editor, " teh ")
    expect read_file("letter") == "the teh "
  })
}

test "a \"never\" that's added just before an undo stands, with the editor's count" with scenarios {
  on_machine(() => {
    write_file("words", sample_words)
    write_file("mine", "teh -> the, accepted 1")
    editor = start_editor()
    editor.type_text("teh\t\r")
    expect_saved(editor, "the", "teh -> the, accepted 2")
    write_file("mine", "teh -> the, accepted 9, never")
    editor.type_text(undo)
    expect_saved(editor, "teh", "teh -> the, accepted 1, never")
  })
}
