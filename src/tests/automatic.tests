// Rules 5 and 8: which corrections are made without asking. src/personal_file.tests also tries
// every way of merging a "never".
import server/scenarios { read_file, write_file }
import /src/automatic { automatic_correction }
import /src/personal_text
import ./helpers/apps { after_typing, new_app, taught_app, type_in }
import ./helpers/desk { Desk, rows_of, underlined }
import ./helpers/key_codes { delete, down, escape, open_dictionary, redo, save, undo }
import ./helpers/machine { expect_saved, finish, on_machine, press, start_editor }
import ./helpers/samples { sample_words }

fn automatic_fix(dictionary: Str) -> Text? {
  automatic_correction(personal_text.parse(dictionary), "teh")
    .map(correction => copy correction.fix)
}

// What's corrected

test "a learned mistake is corrected at the next space or line break" {
  expect after_typing("Teh cat (teh), TEH\ni teh") == "The cat (the), THE\nI teh"
  expect after_typing("th ecat. ") == "the cat. "
}

test "an accepted word isn't changed, and nothing is changed to an unknown one" {
  expect after_typing("form zzz ") == "form zzz "
}

test "the third acceptance makes a correction automatic" {
  var app = taught_app()
  for _ in 0..3 {
    type_in(edit app, "adn ")
    expect app.letter.undoable is none
    app.apply(:offer_corrections)
    app.apply_to_menu(:choose(0))
  }

  expect app.notice.contains("from now on")
  type_in(edit app, "adn ")
  expect app.letter.text == "and and and and "
}

test "a correction becomes automatic when it's three ahead" {
  expect automatic_fix("teh -> the, accepted 2") is none
  expect automatic_fix("teh -> the, accepted 3\nadn -> and, accepted 9") == "the"
  expect automatic_fix("teh -> the, accepted 9\nteh -> tea, accepted 7") is none
  expect automatic_fix("teh -> the, accepted 9\nteh -> tea, accepted 9") is none
  expect automatic_fix("teh -> tea, accepted 6\nteh -> the, accepted 9") == "the"
}

test "the owner's choice comes before the counts" {
  expect automatic_fix("teh -> the, accepted 9, never") is none
  expect automatic_fix("teh -> the, accepted 9\nteh -> tea, always") == "tea"
  expect automatic_fix("teh -> the, always\nteh -> tea, always") == "tea"
}

// "Never"

test "\"never\" covers every way of writing a correction, and no other correction" {
  spellings = ["zoë's cat", "Zoë’s Cat", "ZOË'S CAT", "Zoe\u{308}'s cat"]
  both = "TEH -> {each(spellings)}, never\nteh -> {each(spellings)}, {each("always", "accepted 3")}"
  expect automatic_fix(both) is none
  expect automatic_fix("{both}\nteh -> zoës cat, {each("always", "accepted 6")}") == "zoës cat"
}

test "\"never\" stops the same correction in other capitals, until it's removed" {
  entries = "ds -> Dear Sir, always\nteh -> the, accepted 5, always\nTeh -> The, never"
  var desk = Desk.new(entries: entries)
  desk.press("Teh teh TEH ds ")
  expect desk.app.letter.text == "Teh teh TEH Dear Sir "
  expect desk.press("\t\t").text().contains("1 the") and desk.offered_word() == "teh"

  rows = rows_of(desk.press(open_dictionary))
  expect rows.has("teh -> The 0 never") and rows.has("teh -> the 5 no, another says never")
  expect desk.app.speller.personal.value == personal_text.parse(entries)

  desk.press("{down}{delete}\r")
  desk.press(escape)
  desk.press("teh ")
  expect desk.app.letter.text == "Teh teh TEH Dear Sir the "
}

test "\"never\" stops the same correction with another kind of hyphen" {
  entries = "teh-cat -> the-cat, always\nteh\u{2011}cat -> The\u{2010}cat, never"
  var desk = Desk.new(entries: entries)
  expect underlined(desk.press("teh-cat teh\u{2011}cat ")) == ["teh-cat", "teh\u{2011}cat"]
  expect desk.app.letter.text == "teh-cat teh\u{2011}cat "

  rows = rows_of(desk.press(open_dictionary))
  expect rows.has("teh-cat -> the-cat 0 no, another says never")
  expect rows.has("teh-cat -> The\u{2010}cat 0 never")
}

test "a covered correction is still a rival, and another mistake isn't covered" {
  expect automatic_fix("teh -> The, never\nteh -> the, accepted 5\nteh -> tea, accepted 7") is none
  expect automatic_fix("hte -> the, never\nteh -> the, always") == "the"
}

test "a \"never\" for two words doesn't stop a correction of one of them" {
  var app = new_app(entries: "a teh -> a the, never\nteh -> the, always")
  type_in(edit app, "a teh ")
  expect app.letter.text == "a the "
}

test "a correction can be redone after it's set to \"never\"" {
  var desk = Desk.new(entries: "teh -> the, always")
  desk.press("teh {undo}{open_dictionary}\t")
  desk.press(escape)
  expect desk.after("{redo}teh ") == "the teh |"
}

test "a \"never\" that's added along with a bad line outlasts an acceptance" with scenarios {
  on_machine(() => {
    write_file("words", sample_words)
    write_file("mine", "teh -> the, accepted 2")
    editor = start_editor()
    write_file("mine", "teh -> the, accepted 2, never\nNew York")
    press(editor, save, "line 2 isn't a word")
    press(editor, "teh\t\r", "from now on")
    write_file("mine", "teh -> the, accepted 2, never")
    expect_saved(editor, "the", "teh -> the, accepted 3, never")
    finish(editor, " teh ")
    expect read_file("letter") == "the teh "
  })
}

test "a \"never\" that's added just before an undo stands, with the editor's count" with scenarios {
  on_machine(() => {
    write_file("words", sample_words)
    write_file("mine", "teh -> the, accepted 1")
    editor = start_editor()
    editor.type_text("teh\t\r")
    expect_saved(editor, "the", "teh -> the, accepted 2")
    write_file("mine", "teh -> the, accepted 9, never")
    editor.type_text(undo)
    expect_saved(editor, "teh", "teh -> the, accepted 1, never")
  })
}
