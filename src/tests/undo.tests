// Rule 9: undo and redo. slow_model.tests tries the rule on any keys, put_back.tests has what they
// do to put-back words, and ctrl_a.tests has undoing Ctrl-A.
import server/scenarios { becomes_true, read_file, write_file }
import /src/personal_text
import ./helpers/desk { Desk, underlined }
import ./helpers/key_codes {
  backspace, clear_input, delete, end, escape, home, left, open_dictionary, pasted, quit, redo,
  right, save, undo,
}
import ./helpers/machine {
  copy_name, dictionary_in, expect_saved, expect_told, finish, on_machine, press, start_editor,
}
import ./helpers/samples { few_words, sample_words }

// The letter

test "typing is undone and redone a word at a time" {
  var desk = Desk.new()
  desk.press("dear sir\rthank you")
  for letter in ["dear sir\nthank |", "dear sir\n|", "dear |", "|"] {
    expect desk.after(undo) == letter
  }

  expect desk.bottom_line(undo) == "Nothing to undo."
  expect desk.after(redo.repeat(4)) == "dear sir\nthank you|"
  expect desk.bottom_line(redo) == "Nothing to redo."
}

test "undo and redo move the cursor, and only a new step drops what could be redone" {
  var desk = Desk.new()
  expect desk.after("so cat{left.repeat(3)}my {end}{undo}") == "so |cat"
  expect desk.after("{home}{backspace}{pasted("")}{end}{delete}{redo}") == "so my |cat"
  expect desk.after("{undo}the ") == "so the |cat"
  expect desk.bottom_line(redo) == "Nothing to redo."
}

test "a cursor key, Tab, Ctrl-D, undo or redo ends any run, and a key that does nothing doesn't" {
  (keys, ends_run) = each(
    (left + right, true),
    ("\t", true),
    (open_dictionary + escape, true),
    (redo, true),
    (undo + redo, true),
    (pasted(""), false),
    (escape, false),
  )
  (key, after_one) = each(("x", "cax|t sat"), (backspace, "c|t sat"), (delete, "ca| sat"))
  var desk = Desk.new("cat sat", list: few_words)
  desk.press(left.repeat(5) + key)
  desk.press(keys)
  expect desk.after(key + undo) == if ends_run { after_one } else { "ca|t sat" }
}

test "each kind of edit makes its own step, and so does each paste and each blank" {
  var desk = Desk.new("\r\né\r\n日本", list: few_words)
  desk.press(
    "{left}{left}{backspace}{backspace}{delete}{delete}a{delete}b \r{pasted("c\n")}{pasted("d")}"
  )
  for letter in ["ab \r\nc\r\n|", "ab \r\n|", "ab |", "|", "|日本", "é\r\n|日本"] {
    expect desk.after(undo) == "\r\n{letter}"
  }
}

test "undo and redo close the menu, finish the word and correct nothing" {
  var desk = Desk.new()
  desk.press("teh cat{open_dictionary}teh -> the, always\r")
  desk.press(escape)
  expect desk.after("\t{undo}") == "teh |" and desk.app.menu is none
  expect desk.after("{undo}{redo}\t{redo}") == "teh cat|" and desk.app.menu is none
  expect underlined(desk.press("z")) == ["teh"]
  expect underlined(desk.press(each(redo, undo + redo))) == ["teh", "catz"]
}

test "undo and redo do nothing on the dictionary's screen" {
  var desk = Desk.new(entries: "Anna")
  desk.press("so cat{undo}{open_dictionary}abc{clear_input}")
  before = desk.press(each("", "x", delete)).text()
  expect desk.press(each(undo, redo)).text() == before and desk.app.letter.text == "so "
}

test "an automatic correction is a step after the typing, and Backspace undoes it too" {
  var desk = Desk.new(entries: "teh -> the, always")
  expect desk.after("teh cat") == "the cat|"
  for letter in ["the |", "teh |", "|"] { expect desk.after(undo) == letter }
  expect desk.after(redo) == "teh |" and desk.after("{backspace} ") == "teh |"
  expect desk.after("teh ") == "teh the |" and desk.after(backspace) == "teh teh |"
  expect desk.after(redo) == "teh the |"
  expect desk.entries() == "teh -> the, accepted 0, always\n"
}

test "undo and redo name a correction, and Backspace then simply deletes" {
  var desk = Desk.new(entries: "teh -> the, always")
  expect desk.bottom_line("Teh {undo}") == "Undid correcting \"Teh\" to \"The\"."
  expect desk.bottom_line(redo) == "Redid correcting \"Teh\" to \"The\"."
  expect desk.after(backspace) == "The|"
  expect desk.after(" teh {redo}{backspace}") == "The the|"
  expect desk.after(" teh cat{undo}{backspace}") == "The the the|"
}

test "undo goes back across saves, to the letter as this run opened it" with scenarios {
  on_machine(() => {
    write_file("letter", "dear sir thank you")
    editor = start_editor()
    press(editor, backspace.repeat(4) + save, "dear sir thank\n")
    expect becomes_true(1s, () => read_file("letter") == "dear sir thank")
    scenarios.wait(3s)
    press(editor, backspace.repeat(6) + pasted(" my friend"), "dear sir my friend\n")
    press(editor, undo, "dear sir\n")
    press(editor, undo, "dear sir thank you\n")
    finish(editor)
    expect read_file("letter") == "dear sir thank you"

    next = start_editor()
    press(next, undo, "Nothing to undo.")
    press(next, redo, "Nothing to redo.")
  })
}

// The dictionary

test "undoing + removes the word, unless it has been removed by hand" {
  var desk = Desk.new()
  desk.press("Brno\t+")
  expect underlined(desk.press(undo)) == ["Brno"] and desk.entries() == ""
  expect desk.bottom_line() == "Undid adding \"Brno\"."
  expect underlined(desk.press(redo)) == [] and desk.entries() == "Brno\n"
  desk.press(open_dictionary + undo)
  expect desk.entries() == "Brno\n"

  desk.press("{delete}\r")
  desk.press(escape)
  expect desk.bottom_line(undo) == "Undid adding \"Brno\", but left your dictionary alone."
  expect desk.entries() == "" and desk.after(redo) == "Brno|" and desk.entries() == ""
}

test "a word that was entered by hand stays, whether + was undone before or not" {
  var desk = Desk.new()
  desk.press("Brno\t+")
  if each(true, false) { desk.press(undo) } else { desk.by_hand("{delete}\r") }
  desk.by_hand("Brno\r")
  for key in [redo, undo, redo, undo] {
    desk.press(key)
    expect desk.entries() == "Brno\n"
  }
}

test "undoing a choice removes only an entry that it created, with nothing left in it" {
  (before, by_hand, undone) = each(
    ("", "", ""),
    ("teh -> the", "", "teh -> the, accepted 0\n"),
    ("", "\t", "teh -> the, accepted 0, always\n"),
    ("", "\t\t", "teh -> the, accepted 0, never\n"),
    ("", "teh -> the, accepted 2\r", "teh -> the, accepted 1\n"),
    ("", "{delete}\r", ""),
    ("", "{delete}\rteh -> the, accepted 1\r", "teh -> the, accepted 1\n"),
    ("teh -> the, accepted 4294967295, never", "", "teh -> the, accepted 4294967295, never\n"),
  )
  var desk = Desk.new(entries: before)
  desk.press("teh cat\t\r")
  desk.by_hand(by_hand)
  done = desk.entries()
  for _ in 0..2 {
    expect desk.after(undo) == "teh cat|" and desk.entries() == undone
    expect desk.after(redo) == "the cat|" and desk.entries() == done
  }
}

test "what's done by hand between undo and redo stands" {
  (before, by_hand, redone, undone) = each(
    ("", "teh -> the\r", "teh -> the, accepted 1\n", "teh -> the, accepted 0\n"),
    ("teh -> the, accepted 2", "{delete}\r", "", ""),
  )
  var desk = Desk.new(entries: before)
  desk.press("teh\t\r{undo}")
  desk.by_hand(by_hand)
  expect desk.after(redo) == "the|" and desk.entries() == redone
  expect desk.after(undo) == "teh|" and desk.entries() == undone
}

test "undoing a choice puts the offers back in their old order" {
  var desk = Desk.new(list: few_words)
  expect desk.press("teh\t3 teh\t").text().contains("1 tea")
  expect desk.press("{undo.repeat(3)}\t").text().contains("1 the")
}

test "a wrong choice is unlearned, and no copy is made" with scenarios {
  on_machine(() => {
    write_file("words", sample_words)
    editor = start_editor()
    editor.type_text("yhe\t\r")
    expect_saved(editor, "he", "yhe -> he, accepted 1")
    press(editor, undo, "Undid correcting \"yhe\" to \"he\".")
    press(editor, "\t", "2 the")
    finish(editor, "2")
    expect dictionary_in("mine")?.entries()
      == personal_text.parse("yhe -> the, accepted 1").entries()
    expect read_file("letter") == "the" and read_file(copy_name(1)) is none
  })
}

test "undo takes one off the count that another program has left" with scenarios {
  on_machine(() => {
    write_file("words", sample_words)
    write_file("mine", "teh -> the, accepted 2")
    editor = start_editor()
    press(editor, "teh\t\r", "from now on")
    editor.type_text("{undo} ")
    expect_saved(editor, "teh ", "teh -> the, accepted 2")
    editor.type_text("\t\r")
    expect_saved(editor, "the ", "teh -> the, accepted 3")

    write_file("mine", "teh -> the, accepted 7, never")
    scenarios.wait(3s)
    editor.type_text(undo)
    expect_saved(editor, "teh ", "teh -> the, accepted 6, never")
    editor.type_text(redo)
    expect_saved(editor, "the ", "teh -> the, accepted 7, never")
    expect read_file(copy_name(1)) is none
  })
}

test "a step whose count another program has lowered to 0 leaves the dictionary alone for good"
    with scenarios {
  on_machine(() => {
    editor = start_editor()
    editor.type_text("teh\t\r")
    expect_saved(editor, "the", "teh -> the, accepted 1")
    write_file("mine", "teh -> the")
    expect_told(editor, "1 entry", 1)
    editor.type_text(undo)
    expect_saved(editor, "teh", "teh -> the")

    write_file("mine", "teh -> the, accepted 2")
    scenarios.wait(3s)
    for (key, letter) in [(redo, "the"), (undo, "teh")] {
      editor.type_text(key)
      expect_saved(editor, letter, "teh -> the, accepted 2")
    }
  })
}

test "two editors that save at once keep one's undo and the other's new word" with scenarios {
  on_machine(() => {
    first = start_editor()
    first.type_text("zorb\t+")
    expect_saved(first, "zorb", "zorb")
    second = start_editor("two")
    first.type_text(undo + quit)
    second.type_text("quux\t+{quit}")
    expect first.wait_for_exit(5s) == 0 and second.wait_for_exit(5s) == 0
    expect dictionary_in("mine")?.words.keys() == ["quux"]
  })
}
