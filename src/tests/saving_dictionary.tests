// Rules 6 and 7, for the dictionary's file. src/personal_file.tests also fails the disk at each
// step of a save, and src/personal_text.tests has the file's format.
import server/scenarios { HostProcess, read_file, remove_file, run_command, write_file }
import /src/personal_text
import ./helpers/key_codes { interrupt, open_dictionary, quit, save, undo }
import ./helpers/machine {
  copy_name, dictionary_in, expect_told, finish, on_machine, press, screen, start_editor,
}

const full_dictionary = "# mine\nAnna\nteh -> the, accepted 5, always\n"

table Rewrite    | text: Str                             | lost: Int {
  emptied        | ""                                    | 2
  word_gone      | "teh -> the, accepted 5"              | 1
  word_respelled | "anna\nteh -> the, accepted 5"        | 1
  fix_respelled  | "Anna\nteh -> The, accepted 9"        | 1
  lowered        | "Anna\nteh -> the, accepted 4"        | 1
  raised         | "Anna\nteh -> the, accepted 6"        | 0
  never_added    | "Anna\nteh -> the, accepted 5, never" | 0
  added_to       | "Teh -> the, accepted 5\nteh -> the\nAbel\nAnna\n#" | 0
}

// Ends the editor, which first sees a change to the file at its timer, at a key or as it ends.
fn end_in_every_way(editor: HostProcess) {
  match each(0..4) {
    0 => scenarios.wait(7s)
    1 => editor.type_text(save + save)
    2 => return finish(editor)
    else => {}
  }

  editor.type_text(interrupt)
  expect editor.wait_for_exit(1s) == 130
}

test "what's learned in one letter is used in the next" with scenarios {
  on_machine(() => {
    finish(start_editor("one"), "teh\t3 zorb\t+")
    expect read_file("mine") is some(text) and text.ends_with("zorb\nteh -> tea, accepted 1\n")
    press(start_editor("two"), "teh zorb\t", "1 tea")
  })
}

test "two editors at once both add to the dictionary" with scenarios {
  on_machine(() => {
    first = start_editor("one")
    second = start_editor("two")
    first.type_text("zorb\t+{quit}")
    second.type_text("quux\t+{quit}")
    expect first.wait_for_exit(5s) == 0 and second.wait_for_exit(5s) == 0
    expect read_file("mine") is some(text) and text.ends_with("quux\nzorb\n")
  })
}

test "an edit by hand takes effect while the editor runs" with scenarios {
  on_machine(() => {
    editor = start_editor()
    write_file("mine", "zorb")
    scenarios.wait(3s)
    press(editor, "zorb\t", "no unknown words")
  })
}

test "a dictionary with a bad line is never overwritten" with scenarios {
  on_machine(() => {
    editor = start_editor()
    write_file("mine", "two words")
    press(editor, "zorb\t+{quit}", "line 1 isn't a word")
    editor.type_text(interrupt)
    expect editor.wait_for_exit(1s) == 1 and screen(editor).contains("zorb")
    expect read_file("mine") == "two words" and read_file("letter") == "zorb"
    expect run_command("letter --words words -p mine").stderr.contains("line 1 isn't a word")
  })
}

test "a dictionary whose file is deleted is written again" with scenarios {
  on_machine(() => {
    write_file("mine", "ann\n")
    editor = start_editor()
    remove_file("mine")
    (keys, expected) = each(("", "ann\n"), ("zorb\t+", "ann\nzorb\n"))
    finish(editor, keys)
    expect read_file("mine") == expected
  })
}

test "a dictionary whose file is ruined is printed, even if nothing was learned" with scenarios {
  on_machine(() => {
    write_file("mine", "zorb\n")
    editor = start_editor()
    write_file("mine", [0xff, 0xfe])
    press(editor, quit, "Your dictionary can't be updated")
    expect screen(editor).contains("edited")
    editor.type_text(interrupt)
    expect editor.wait_for_exit(1s) == 1 and screen(editor).contains("zorb")
  })
}

test "an old file that's saved over the dictionary wins, once there's a copy" with scenarios {
  on_machine(() => {
    write_file("mine", "Anna\nBrno\nteh -> the, accepted 5\n")
    editor = start_editor()
    write_file("mine", "Anna\nZoë\nteh -> the, accepted 2\n")
    expect_told(editor, "2 entries", 1)
    press(editor, open_dictionary, "Zoë")
    expect not screen(editor).contains("Brno")

    write_file("mine", "")
    expect_told(editor, "3 entries", 2)
    expect not screen(editor).contains("Anna")
    finish(editor)
    expect read_file(copy_name(1)) == "Anna\nBrno\nteh -> the, accepted 5\n"
    expect read_file(copy_name(2)) == "Anna\nZoë\nteh -> the, accepted 2\n"
    expect read_file(copy_name(3)) is none and read_file("mine") == ""
  })
}

test "a file that takes \"never\" off an entry has lowered it, which counts once" with scenarios {
  on_machine(() => {
    write_file("mine", "teh -> the, accepted 5, never\n")
    editor = start_editor()
    changed = "teh -> the, accepted " + each("5", "9", "4", "5, always") + "\n"
    write_file("mine", changed)
    expect_told(editor, "1 entry", 1)
    press(editor, undo, "Nothing to undo.")
    finish(editor)
    expect read_file(copy_name(1)) == "teh -> the, accepted 5, never\n"
    expect read_file("mine") == changed
  })
}

test "whenever a change is taken in, there's one copy if it loses anything, and he's told"
    with scenarios {
  on_machine(() => {
    write_file("mine", full_dictionary)
    editor = start_editor()
    has_unsaved_word = each(true, false)
    if has_unsaved_word { press(editor, "zorb\t+", "now in your dictionary") }
    rewrite = each(Rewrite.all)
    write_file("mine", rewrite.text)
    end_in_every_way(editor)

    added = if has_unsaved_word { "\nzorb" } else { "" }
    expect dictionary_in("mine") == personal_text.parse(rewrite.text + added)
    expect read_file(copy_name(2)) is none
    if rewrite.lost == 0 {
      expect read_file(copy_name(1)) is none
    } else {
      expect dictionary_in(copy_name(1)) == personal_text.parse(full_dictionary + added)
      told = screen(editor).replace("\n", "")
      expect told.contains("removed or lowered {rewrite.lost}") and told.contains(copy_name(1))
    }
  })
}

test "while no copy can be written, the editor keeps its entries and leaves the file alone"
    with scenarios {
  on_machine(() => {
    write_file("share/spell", "a file in place of the folder")
    write_file("mine", "Anna\n")
    editor = start_editor()
    (keys, added) = each(("", ""), ("zorb\t+ ", "zorb\n"))
    press(editor, "{keys}Anna", "Anna")
    write_file("mine", "")
    press(editor, quit, "Your dictionary can't be updated")
    scenarios.wait(5s)
    press(editor, "\t", "no unknown words")
    expect read_file("mine") == ""

    if each(true, false) {
      remove_file("share/spell")
      finish(editor)
      expect read_file(copy_name(1)) == "Anna\n{added}" and read_file("mine") == added
    } else {
      editor.type_text(interrupt)
      expect editor.wait_for_exit(1s) == 1 and screen(editor).contains("Anna")
      expect read_file("mine") == ""
    }
  })
}

test "two editors that take in a loss at once each keep a copy of their own" with scenarios {
  on_machine(() => {
    write_file("mine", "Anna\n")
    first = start_editor("one")
    second = start_editor("two")
    write_file("mine", "")
    first.type_text("zorb\t+{quit}")
    second.type_text("quux\t+{quit}")
    expect first.wait_for_exit(5s) == 0 and second.wait_for_exit(5s) == 0
    expect read_file("mine") == "quux\nzorb\n"
    expect [1, 2, 3].filter_map(number => read_file(copy_name(number))).sorted()
      == ["Anna\nquux\n", "Anna\nzorb\n"]
  })
}
