// A Session runs the view with no terminal.
import ./personal_text
import ./tests/helpers/desk { Desk, underlined }
import ./tests/helpers/key_codes {
  backspace, delete, down, escape, everywhere, left, letter_start, open_dictionary, pasted, redo,
  right, shift_tab, undo, up,
}
import ./tests/helpers/samples { few_words }

test "what's typed appears on the screen" {
  var desk = Desk.new(list: few_words)
  frame = desk.press("Dear Sr{left}i{right},,{backspace}\rHello")
  expect frame.text().starts_with("Dear Sir,\nHello\n")
}

test "Up keeps its column across a short row" {
  var desk = Desk.new("a long row\nab\nlast row", list: few_words)
  expect desk.press(up).cursor == (2, 1)
  expect desk.press(up).cursor == (8, 0)
}

test "a long letter scrolls, and Ctrl-Home goes back to its start" {
  var desk = Desk.new("first\n" + "more\n".repeat(50), list: few_words)
  expect not desk.press("").text().contains("first")
  expect desk.press(letter_start).text().starts_with("first")
}

test "an unknown word is underlined once it's finished" {
  var desk = Desk.new(list: few_words)
  expect underlined(desk.press("Teh")) == []
  expect underlined(desk.press(" cat don'")) == ["Teh"]
  expect underlined(desk.press("t sta,")) == ["Teh", "sta"]
  expect underlined(desk.press(" www.exmple.com b2b adn")) == ["Teh", "sta"]
  expect underlined(desk.press(left)) == ["Teh", "sta", "adn"]
}

test "nothing that's left alone is underlined, or taken into a correction of its neighbors" {
  run = each(
    "ecat.com/th",
    "ecat@th",
    "ecat-2-th",
    "ecat://th",
    "ecat٣th",
    "ecaté.éth",
    "www.",
    "http:th",
  )
  var desk = Desk.new("th {run} ecat", list: few_words)
  expect underlined(desk.press("")) == ["th", "ecat"]
  desk.press("\t" + each("", "\t") + down.repeat(each(0..4)) + "\r")
  expect desk.app.letter.text.contains(" {run} ") and desk.app.letter.text != "th {run} ecat"
}

test "a word that's broken over two rows is underlined on both" {
  var desk = Desk.new("x".repeat(60), list: few_words)
  expect underlined(desk.press("")) == ["x".repeat(58), "xx"]
}

test "Tab offers corrections for the last mistake, and typing goes on where it was" {
  var desk = Desk.new(list: few_words)
  screen = desk.press("Teh cat sa\t{escape}").text()
  expect not screen.contains("1 ")
  expect desk.press("t \t").text().contains("1 The")
  desk.press("\rand")
  expect desk.app.letter.text == "The cat sat and"
}

test "a correction is chosen by its digit or with the arrows" {
  var desk = Desk.new("teh", list: few_words)
  desk.press(each("\t2", "\t{down}\r", "\t{up}{up}\r"))
  expect desk.app.letter.text == "ten"
}

test "the menu says when a correction takes in the next word" {
  var desk = Desk.new("th ecat", list: few_words)
  frame = desk.press("\t")
  expect frame.text().contains("1 the cat  for \"th ecat\"")
  expect ui.highlighted_text(frame) == "th ecat\n1 the cat"
}

test "typing closes the menu and loses no key" {
  var desk = Desk.new(list: few_words)
  desk.press("teh\t cat")
  expect desk.app.letter.text == "teh cat" and desk.app.menu is none
}

test "a digit that has no choice is typed" {
  (typed, digit) = each(("teh", "4"), ("teh", "8"), ("teh", "9"), ("teh", "0"), ("xqzj", "1"))
  var desk = Desk.new(list: few_words)
  desk.press("{typed}\t{digit}")
  expect desk.app.letter.text == typed + digit and desk.app.menu is none
}

test "Tab and Shift-Tab go round the unknown words, and scroll to them" {
  var desk = Desk.new("aaa\n" + "cat\n".repeat(50) + "bbb ccc cat", list: few_words)
  for (keys, word) in [
    ("\t", "ccc"),
    ("\t", "bbb"),
    ("\t", "aaa"),
    ("\t", "ccc"),
    (shift_tab, "aaa"),
  ] {
    frame = desk.press(keys)
    expect desk.offered_word() == word and ui.highlighted_text(frame).contains(word)
  }
}

test "Tab says so if there's nothing to correct, or no correction" {
  var desk = Desk.new("the cat", list: few_words)
  expect desk.press("\t").text().contains("no unknown words")
  expect desk.press(" xqzj\t").text().contains("No corrections found")
  desk.press("\r")
  expect desk.app.letter.text == "the cat xqzj" and desk.app.menu is none
}

test "a correction that was accepted is offered first the next time" {
  var desk = Desk.new(list: few_words)
  expect desk.press("teh\t3 teh\t").text().contains("1 tea")
}

test "the screen lists the seven most accepted corrections, in whatever order they were entered" {
  var entries = List<Text>()
  for count, fix in ["the", "a", "tea", "sir", "and", "ten", "cat", "sat", "dear"] {
    entries.push("teh -> {fix}, accepted {count}\r")
  }

  if each(true, false) { entries.reverse() }
  var desk = Desk.new("teh", list: few_words)
  desk.press(open_dictionary + entries.join(""))
  desk.press(escape)
  rows = desk.press("\t").text().lines().map(line => copy line.replace("│", "").trim())
  expect rows.filter(row => row.get(0) is some('0'..='9'))
    == ["1 dear", "2 sat", "3 cat", "4 ten", "5 and", "6 sir", "7 tea"]
}

test "+ adds the word, and its underlines go" {
  var desk = Desk.new(list: few_words)
  expect underlined(desk.press("zorb zorbs teh zorb\t+")) == ["teh"]
}

test "\"never\" stops the same correction in other capitals, until it's removed" {
  entries = "ds -> Dear Sir, always\nteh -> the, accepted 5, always\nTeh -> The, never"
  var desk = Desk.new(entries: entries)
  desk.press("Teh teh TEH ds ")
  expect desk.app.letter.text == "Teh teh TEH Dear Sir "
  expect desk.press("\t\t").text().contains("1 the") and desk.offered_word() == "teh"

  rows = desk.press(open_dictionary).text().lines().map(line => line.words().list().join(" "))
  expect rows.has("│ teh -> The 0 never │") and rows.has("│ teh -> the 5 no, another says never │")
  expect desk.app.speller.personal.value == personal_text.parse(entries)

  desk.press("{down}{delete}\r")
  desk.press(escape)
  desk.press("teh ")
  expect desk.app.letter.text == "Teh teh TEH Dear Sir the "
}

test "a slip onto punctuation is underlined whole, and the word that was meant comes first" {
  var desk = Desk.new(entries: "don\nt")
  expect underlined(desk.press("don;t i;m ti,e ho[e yes,no yes,don;t "))
    == ["don;t", "i;m", "ti,e", "ho[e", "don;t"]
  desk.press("\t1".repeat(5))
  expect desk.app.letter.text == "don't I'm time hope yes,no yes,don't "
}

test "a correction can be redone after it's marked \"never\"" {
  var desk = Desk.new(entries: "teh -> the, always")
  desk.press("teh {undo}{open_dictionary}\t")
  desk.press(escape)
  expect desk.after("{redo}teh ") == "the teh |"
}

test "a no-break space ends a word with digits, and other hyphens don't make a word unknown" {
  var desk = Desk.new()
  expect underlined(desk.press(pasted("let\u{ad}ter well\u{2011}known teh\u{a0}5"))) == ["teh"]
}

test "a correction drops a soft hyphen, and keeps the word's own kind of hyphen" {
  (typed, corrected, entry) = each(
    ("te\u{ad}h", "the|", "teh -> the"),
    ("teh\u{2011}cat", "the\u{2011}cat|", "teh-cat -> the-cat"),
  )
  var desk = Desk.new(typed, columns: 80)
  expect desk.after("\t\r") == corrected and desk.entries() == "{entry}, accepted 1\n"
}

test "a cursor that's just before a word stays before it when a correction is chosen" {
  var desk = Desk.new("teh cat", columns: 80)
  expect desk.after("{letter_start}for \t{each("\r", "1")}") == "for |the cat"
  expect desk.after(undo) == "for |teh cat" and desk.after(redo) == "for |the cat"
  expect desk.after("me ") == "for me |the cat"
}

test "wherever the cursor is, every key that chooses leaves it in its place in the text" {
  (mistake, fix) = each(("teh", "the"), ("dont", "don't"), ("thec at", "the cat"))
  text = "a {mistake} go"
  for at in 0..=text.size {
    var desk = Desk.new(text, columns: 80)
    shown = desk.after(letter_start + right.repeat(at))
    expected = if shown.contains(mistake) { shown.replace(mistake, fix) } else { "a {fix}| go" }
    for key in ["\r", "1", everywhere] {
      expect desk.after("\t{key}") == expected
      expect desk.after(undo) == shown and desk.after(redo) == expected
      desk.press(undo)
    }
  }
}
