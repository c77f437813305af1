// Rules 1 and 2, as the menu shows them. src/suggestions.tests has which corrections are found, and
// in what order.
import extra/term_ui as ui
import server/scenarios { read_file }
import ./helpers/desk { Desk, rows_of, underlined }
import ./helpers/key_codes {
  down, escape, everywhere, letter_start, open_dictionary, redo, right, shift_tab, undo, up,
}
import ./helpers/machine { finish, on_machine, start_editor }
import ./helpers/samples { few_words }

test "Tab offers corrections for the last mistake, and typing goes on where it was" {
  var desk = Desk.new(list: few_words)
  screen = desk.press("Teh cat sa\t{escape}").text()
  expect not screen.contains("1 ")
  expect desk.press("t \t").text().contains("1 The")
  desk.press("\rand")
  expect desk.app.letter.text == "The cat sat and"
}

test "Tab and Shift-Tab go round the unknown words, and scroll to them" {
  var desk = Desk.new("aaa\n" + "cat\n".repeat(50) + "bbb ccc cat", list: few_words)
  for (keys, word) in [
    ("\t", "ccc"),
    ("\t", "bbb"),
    ("\t", "aaa"),
    ("\t", "ccc"),
    (shift_tab, "aaa"),
  ] {
    frame = desk.press(keys)
    expect desk.offered_word() == word and ui.highlighted_text(frame).contains(word)
  }
}

test "Tab says so if there's nothing to correct, or no correction" {
  var desk = Desk.new("the cat", list: few_words)
  expect desk.press("\t").text().contains("no unknown words")
  expect desk.press(" xqzj\t").text().contains("No corrections found")
  desk.press("\r")
  expect desk.app.letter.text == "the cat xqzj" and desk.app.menu is none
}

test "a correction is chosen by its digit or with the arrows" {
  var desk = Desk.new("teh", list: few_words)
  desk.press(each("\t2", "\t{down}\r", "\t{up}{up}\r"))
  expect desk.app.letter.text == "ten"
}

test "the menu says when a correction takes in the next word" {
  var desk = Desk.new("th ecat", list: few_words)
  frame = desk.press("\t")
  expect frame.text().contains("1 the cat  for \"th ecat\"")
  expect ui.highlighted_text(frame) == "th ecat\n1 the cat"
}

test "typing closes the menu and loses no key" {
  var desk = Desk.new(list: few_words)
  desk.press("teh\t cat")
  expect desk.app.letter.text == "teh cat" and desk.app.menu is none
}

test "a digit that has no choice is typed" {
  (typed, digit) = each(("teh", "4"), ("teh", "8"), ("teh", "9"), ("teh", "0"), ("xqzj", "1"))
  var desk = Desk.new(list: few_words)
  desk.press("{typed}\t{digit}")
  expect desk.app.letter.text == typed + digit and desk.app.menu is none
}

test "a letter typed straight after Esc isn't lost" with scenarios {
  on_machine(() => {
    finish(start_editor(), "teh\t{escape}n")
    expect read_file("letter") == "tehn"
  })
}

test "+ adds the word, and its underlines go" {
  var desk = Desk.new(list: few_words)
  expect underlined(desk.press("zorb zorbs teh zorb\t+")) == ["teh"]
}

test "a correction that was accepted is offered first the next time" {
  var desk = Desk.new(list: few_words)
  expect desk.press("teh\t3 teh\t").text().contains("1 tea")
}

test "the screen lists the seven most accepted corrections, in whatever order they were entered" {
  var entries = List<Text>()
  for count, fix in ["the", "a", "tea", "sir", "and", "ten", "cat", "sat", "dear"] {
    entries.push("teh -> {fix}, accepted {count}\r")
  }

  if each(true, false) { entries.reverse() }
  var desk = Desk.new("teh", list: few_words)
  desk.press(open_dictionary + entries.join(""))
  desk.press(escape)
  rows = rows_of(desk.press("\t"))
  expect rows.filter(row => row.get(0) is some('0'..='9'))
    == ["1 dear", "2 sat", "3 cat", "4 ten", "5 and", "6 sir", "7 tea"]
}

test "a cursor that's just before a word stays before it when a correction is chosen" {
  var desk = Desk.new("teh cat", columns: 80)
  expect desk.after("{letter_start}for \t{each("\r", "1")}") == "for |the cat"
  expect desk.after(undo) == "for |teh cat" and desk.after(redo) == "for |the cat"
  expect desk.after("me ") == "for me |the cat"
}

test "wherever the cursor is, every key that chooses leaves it in its place in the text" {
  (mistake, fix) = each(("teh", "the"), ("dont", "don't"), ("thec at", "the cat"))
  text = "a {mistake} go"
  for at in 0..=text.size {
    var desk = Desk.new(text, columns: 80)
    shown = desk.after(letter_start + right.repeat(at))
    expected = if shown.contains(mistake) { shown.replace(mistake, fix) } else { "a {fix}| go" }
    for key in ["\r", "1", everywhere] {
      expect desk.after("\t{key}") == expected
      expect desk.after(undo) == shown and desk.after(redo) == expected
      desk.press(undo)
    }
  }
}
