// Rule 6, for the letter. src/letter_file.tests also fails the disk at each step of a save.
import server/scenarios {
  HostProcess, becomes_true, read_file, remove_file, start_command, write_file,
}
import ./helpers/key_codes { interrupt, overwrite, quit, save }
import ./helpers/machine { finish, on_machine, press, screen, start_editor }

type Trouble = no_trouble | ruined | no_folder

type Exit = ctrl_c | terminated | window_closed

fn path_with(trouble: Trouble, name: Str) -> Text {
  if trouble is :no_folder { "no-folder/{name}" } else { name }
}

fn end_by(editor: HostProcess, exit: Exit) {
  match exit {
    :ctrl_c => editor.type_text(interrupt)
    :terminated => editor.signal(:term)
    :window_closed => {
      editor.close_output()
      editor.signal(:hup)
    }
  }
}

test "a letter is saved, and carried on later" with scenarios {
  on_machine(() => {
    finish(start_editor(), "Dear Sir,\r")
    finish(start_editor(), "Thanks.")
    expect read_file("letter") == "Dear Sir,\nThanks."
  })
}

test "the letter saves itself, so a power cut loses only the last moments" with scenarios {
  on_machine(() => {
    editor = start_editor()
    press(editor, "Dear", "edited")
    expect becomes_true(3s, () => screen(editor).contains("saved"))
    scenarios.power_loss()
    expect read_file("letter") == "Dear"
  })
}

test "Ctrl-C and a closed window save the letter too" with scenarios {
  on_machine(() => {
    first = start_editor()
    first.type_text("one {interrupt}")
    expect first.wait_for_exit(1s) == 130

    second = start_editor()
    press(second, "two", "one two")
    second.signal(:hup)
    _ = second.wait_for_exit(1s)
    expect read_file("letter") == "one two"
  })
}

test "two editors on one letter don't overwrite each other unless told to" with scenarios {
  on_machine(() => {
    first = start_editor()
    second = start_editor()
    finish(first, "first")
    press(second, "second{quit}", "Another program has changed")
    expect read_file("letter") == "first"

    finish(second, overwrite)
    expect read_file("letter") == "second"
  })
}

test "a letter whose file is changed or deleted isn't lost, even if nothing was typed"
    with scenarios {
  on_machine(() => {
    write_file("letter", "Dear Sir")
    editor = start_editor()
    theirs: Text? = each("other", "", none)
    if theirs is some(text) { write_file("letter", text) } else { remove_file("letter") }
    press(editor, save + quit, "Another program has changed")
    expect screen(editor).contains("edited") and read_file("letter") == theirs

    if each(true, false) {
      finish(editor, overwrite)
      expect read_file("letter") == "Dear Sir"
    } else {
      editor.type_text(interrupt)
      expect editor.wait_for_exit(1s) == 1 and screen(editor).contains("Dear Sir")
      expect read_file("letter") == theirs
    }
  })
}

test "the warning about a changed letter comes and goes without a key" with scenarios {
  on_machine(() => {
    write_file("letter", "Dear Sir")
    editor = start_editor()
    write_file("letter", "other")
    expect becomes_true(3s, () => screen(editor).contains("Another program has changed"))
    write_file("letter", "Dear Sir")
    expect becomes_true(3s, () => not screen(editor).contains("Another program has changed"))
    finish(editor)
  })
}

test "a letter that can't be saved is printed at the end" with scenarios {
  on_machine(() => {
    editor = start_editor("no-folder/letter")
    press(editor, "Dear Sir{save}", "The letter isn't saved")
    editor.type_text(interrupt)
    expect editor.wait_for_exit(1s) == 1
    expect screen(editor).contains("Dear Sir")
  })
}

test "a letter that can't be saved outlasts a closed window" with scenarios {
  on_machine(() => {
    editor = start_editor()
    write_file("letter", "other")
    press(editor, "Dear Sir{save}", "Another program has changed")
    editor.close_output()
    editor.signal(:hup)
    expect editor.wait_for_exit(5s) is not none
    expect read_file("letter") == "other"
    expect read_file("share/spell/unsaved-letter-1.txt") == "Dear Sir"
  })
}

test "however two editors end at once, each letter and each new word is in one file"
    with scenarios {
  on_machine(() => {
    (for_letter, for_dictionary) = (each(Trouble.all), each(Trouble.all))
    exit = each(Exit.all)
    names = ["zorb", "quux"]
    var editors = List<HostProcess>()
    for name in names {
      letter = path_with(for_letter, "{name}.letter")
      mine = path_with(for_dictionary, "{name}.words")
      editor = start_command("{letter} -w words -p {mine}", has_terminal: true)
      press(editor, "", "quit")
      if for_letter is :ruined { write_file(letter, [0xff]) }
      if for_dictionary is :ruined { write_file(mine, [0xff]) }
      press(editor, "{name}\t+ the cat", "{name} the cat")
      editors.push(editor)
    }

    for editor in editors { end_by(editor, exit) }
    for editor in editors { expect editor.wait_for_exit(5s) is not none }
    for name in names {
      expect scenarios.count_files_containing("{name} the cat") == 1
      expect scenarios.count_files_containing("{name}\n") == 1
    }
  })
}
