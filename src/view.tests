// A Session runs the view with no terminal.
import ./personal_text
import ./tests/helpers/desk { Desk, underlined }
import ./tests/helpers/key_codes {
  backspace, clear_input, delete, down, end, escape, everywhere, home, left, letter_start,
  open_dictionary, pasted, redo, right, shift_tab, undo, up,
}
import ./tests/helpers/samples { few_words }

test "what's typed appears on the screen" {
  var desk = Desk.new(list: few_words)
  frame = desk.press("Dear Sr{left}i{right},,{backspace}\rHello")
  expect frame.text().starts_with("Dear Sir,\nHello\n")
}

test "Up keeps its column across a short row" {
  var desk = Desk.new("a long row\nab\nlast row", list: few_words)
  expect desk.press(up).cursor == (2, 1)
  expect desk.press(up).cursor == (8, 0)
}

test "a long letter scrolls, and Ctrl-Home goes back to its start" {
  var desk = Desk.new("first\n" + "more\n".repeat(50), list: few_words)
  expect not desk.press("").text().contains("first")
  expect desk.press(letter_start).text().starts_with("first")
}

test "an unknown word is underlined once it's finished" {
  var desk = Desk.new(list: few_words)
  expect underlined(desk.press("Teh")) == []
  expect underlined(desk.press(" cat don'")) == ["Teh"]
  expect underlined(desk.press("t sta,")) == ["Teh", "sta"]
  expect underlined(desk.press(" www.exmple.com b2b adn")) == ["Teh", "sta"]
  expect underlined(desk.press(left)) == ["Teh", "sta", "adn"]
}

test "nothing that's left alone is underlined, or taken into a correction of its neighbors" {
  run = each(
    "ecat.com/th",
    "ecat@th",
    "ecat-2-th",
    "ecat://th",
    "ecat٣th",
    "ecaté.éth",
    "www.",
    "http:th",
  )
  var desk = Desk.new("th {run} ecat", list: few_words)
  expect underlined(desk.press("")) == ["th", "ecat"]
  desk.press("\t" + each("", "\t") + down.repeat(each(0..4)) + "\r")
  expect desk.app.letter.text.contains(" {run} ") and desk.app.letter.text != "th {run} ecat"
}

test "a word that's broken over two rows is underlined on both" {
  var desk = Desk.new("x".repeat(60), list: few_words)
  expect underlined(desk.press("")) == ["x".repeat(58), "xx"]
}

test "Tab offers corrections for the last mistake, and typing goes on where it was" {
  var desk = Desk.new(list: few_words)
  screen = desk.press("Teh cat sa\t{escape}").text()
  expect not screen.contains("1 ")
  expect desk.press("t \t").text().contains("1 The")
  desk.press("\rand")
  expect desk.app.letter.text == "The cat sat and"
}

test "a correction is chosen by its digit or with the arrows" {
  var desk = Desk.new("teh", list: few_words)
  desk.press(each("\t2", "\t{down}\r", "\t{up}{up}\r"))
  expect desk.app.letter.text == "ten"
}

test "the menu says when a correction takes in the next word" {
  var desk = Desk.new("th ecat", list: few_words)
  frame = desk.press("\t")
  expect frame.text().contains("1 the cat  for \"th ecat\"")
  expect ui.highlighted_text(frame) == "th ecat\n1 the cat"
}

test "typing closes the menu and loses no key" {
  var desk = Desk.new(list: few_words)
  desk.press("teh\t cat")
  expect desk.app.letter.text == "teh cat" and desk.app.menu is none
}

test "a digit that has no choice is typed" {
  (typed, digit) = each(("teh", "4"), ("teh", "8"), ("teh", "9"), ("teh", "0"), ("xqzj", "1"))
  var desk = Desk.new(list: few_words)
  desk.press("{typed}\t{digit}")
  expect desk.app.letter.text == typed + digit and desk.app.menu is none
}

test "Tab and Shift-Tab go round the unknown words, and scroll to them" {
  var desk = Desk.new("aaa\n" + "cat\n".repeat(50) + "bbb ccc cat", list: few_words)
  for (keys, word) in [
    ("\t", "ccc"),
    ("\t", "bbb"),
    ("\t", "aaa"),
    ("\t", "ccc"),
    (shift_tab, "aaa"),
  ] {
    frame = desk.press(keys)
    expect desk.offered_word() == word and ui.highlighted_text(frame).contains(word)
  }
}

test "Tab says so if there's nothing to correct, or no correction" {
  var desk = Desk.new("the cat", list: few_words)
  expect desk.press("\t").text().contains("no unknown words")
  expect desk.press(" xqzj\t").text().contains("No corrections found")
  desk.press("\r")
  expect desk.app.letter.text == "the cat xqzj" and desk.app.menu is none
}

test "a correction that was accepted is offered first the next time" {
  var desk = Desk.new(list: few_words)
  expect desk.press("teh\t3 teh\t").text().contains("1 tea")
}

test "the screen lists the seven most accepted corrections, in whatever order they were entered" {
  var entries = List<Text>()
  for count, fix in ["the", "a", "tea", "sir", "and", "ten", "cat", "sat", "dear"] {
    entries.push("teh -> {fix}, accepted {count}\r")
  }

  if each(true, false) { entries.reverse() }
  var desk = Desk.new("teh", list: few_words)
  desk.press(open_dictionary + entries.join(""))
  desk.press(escape)
  rows = desk.press("\t").text().lines().map(line => copy line.replace("│", "").trim())
  expect rows.filter(row => row.get(0) is some('0'..='9'))
    == ["1 dear", "2 sat", "3 cat", "4 ten", "5 and", "6 sir", "7 tea"]
}

test "+ adds the word, and its underlines go" {
  var desk = Desk.new(list: few_words)
  expect underlined(desk.press("zorb zorbs teh zorb\t+")) == ["teh"]
}

test "\"never\" stops the same correction in other capitals, until it's removed" {
  entries = "ds -> Dear Sir, always\nteh -> the, accepted 5, always\nTeh -> The, never"
  var desk = Desk.new(entries: entries)
  desk.press("Teh teh TEH ds ")
  expect desk.app.letter.text == "Teh teh TEH Dear Sir "
  expect desk.press("\t\t").text().contains("1 the") and desk.offered_word() == "teh"

  rows = desk.press(open_dictionary).text().lines().map(line => line.words().list().join(" "))
  expect rows.has("│ teh -> The 0 never │") and rows.has("│ teh -> the 5 no, another says never │")
  expect desk.app.speller.personal.value == personal_text.parse(entries)

  desk.press("{down}{delete}\r")
  desk.press(escape)
  desk.press("teh ")
  expect desk.app.letter.text == "Teh teh TEH Dear Sir the "
}

test "a slip onto punctuation is underlined whole, and the word that was meant comes first" {
  var desk = Desk.new(entries: "don\nt")
  expect underlined(desk.press("don;t i;m ti,e ho[e yes,no yes,don;t "))
    == ["don;t", "i;m", "ti,e", "ho[e", "don;t"]
  desk.press("\t1".repeat(5))
  expect desk.app.letter.text == "don't I'm time hope yes,no yes,don't "
}

test "typing is undone and redone a word at a time" {
  var desk = Desk.new()
  desk.press("dear sir\rthank you")
  for letter in ["dear sir\nthank |", "dear sir\n|", "dear |", "|"] {
    expect desk.after(undo) == letter
  }

  expect desk.bottom_line(undo) == "Nothing to undo."
  expect desk.after(redo.repeat(4)) == "dear sir\nthank you|"
  expect desk.bottom_line(redo) == "Nothing to redo."
}

test "undo and redo move the cursor, and only a new step drops what could be redone" {
  var desk = Desk.new()
  expect desk.after("so cat{left.repeat(3)}my {end}{undo}") == "so |cat"
  expect desk.after("{home}{backspace}{pasted("")}{end}{delete}{redo}") == "so my |cat"
  expect desk.after("{undo}the ") == "so the |cat"
  expect desk.bottom_line(redo) == "Nothing to redo."
}

test "a cursor key, Tab, Ctrl-D, undo or redo ends any run, and a key that does nothing doesn't" {
  (keys, ends_run) = each(
    (left + right, true),
    ("\t", true),
    (open_dictionary + escape, true),
    (redo, true),
    (undo + redo, true),
    (pasted(""), false),
    (escape, false),
  )
  (key, after_one) = each(("x", "cax|t sat"), (backspace, "c|t sat"), (delete, "ca| sat"))
  var desk = Desk.new("cat sat", list: few_words)
  desk.press(left.repeat(5) + key)
  desk.press(keys)
  expect desk.after(key + undo) == if ends_run { after_one } else { "ca|t sat" }
}

test "each kind of edit makes its own step, and so does each paste and each blank" {
  var desk = Desk.new("\r\né\r\n日本", list: few_words)
  desk.press(
    "{left}{left}{backspace}{backspace}{delete}{delete}a{delete}b \r{pasted("c\n")}{pasted("d")}"
  )
  for letter in ["ab \r\nc\r\n|", "ab \r\n|", "ab |", "|", "|日本", "é\r\n|日本"] {
    expect desk.after(undo) == "\r\n{letter}"
  }
}

test "undo and redo close the menu, finish the word and correct nothing" {
  var desk = Desk.new()
  desk.press("teh cat{open_dictionary}teh -> the, always\r")
  desk.press(escape)
  expect desk.after("\t{undo}") == "teh |" and desk.app.menu is none
  expect desk.after("{undo}{redo}\t{redo}") == "teh cat|" and desk.app.menu is none
  expect underlined(desk.press("z")) == ["teh"]
  expect underlined(desk.press(each(redo, undo + redo))) == ["teh", "catz"]
}

test "undo and redo do nothing on the dictionary's screen" {
  var desk = Desk.new(entries: "Anna")
  desk.press("so cat{undo}{open_dictionary}abc{clear_input}")
  before = desk.press(each("", "x", delete)).text()
  expect desk.press(each(undo, redo)).text() == before and desk.app.letter.text == "so "
}

test "an automatic correction is a step after the typing, and Backspace undoes it too" {
  var desk = Desk.new(entries: "teh -> the, always")
  expect desk.after("teh cat") == "the cat|"
  for letter in ["the |", "teh |", "|"] { expect desk.after(undo) == letter }
  expect desk.after(redo) == "teh |" and desk.after("{backspace} ") == "teh |"
  expect desk.after("teh ") == "teh the |" and desk.after(backspace) == "teh teh |"
  expect desk.after(redo) == "teh the |"
  expect desk.entries() == "teh -> the, accepted 0, always\n"
}

test "undo and redo name a correction, and Backspace then simply deletes" {
  var desk = Desk.new(entries: "teh -> the, always")
  expect desk.bottom_line("Teh {undo}") == "Undid correcting \"Teh\" to \"The\"."
  expect desk.bottom_line(redo) == "Redid correcting \"Teh\" to \"The\"."
  expect desk.after(backspace) == "The|"
  expect desk.after(" teh {redo}{backspace}") == "The the|"
  expect desk.after(" teh cat{undo}{backspace}") == "The the the|"
}

test "a correction can be redone after it's marked \"never\"" {
  var desk = Desk.new(entries: "teh -> the, always")
  desk.press("teh {undo}{open_dictionary}\t")
  desk.press(escape)
  expect desk.after("{redo}teh ") == "the teh |"
}

test "undoing + removes the word, unless it has been removed by hand" {
  var desk = Desk.new()
  desk.press("Brno\t+")
  expect underlined(desk.press(undo)) == ["Brno"] and desk.entries() == ""
  expect desk.bottom_line() == "Undid adding \"Brno\"."
  expect underlined(desk.press(redo)) == [] and desk.entries() == "Brno\n"
  desk.press(open_dictionary + undo)
  expect desk.entries() == "Brno\n"

  desk.press("{delete}\r")
  desk.press(escape)
  expect desk.bottom_line(undo) == "Undid adding \"Brno\", but left your dictionary alone."
  expect desk.entries() == "" and desk.after(redo) == "Brno|" and desk.entries() == ""
}

test "a word that was entered by hand stays, whether + was undone before or not" {
  var desk = Desk.new()
  desk.press("Brno\t+")
  if each(true, false) { desk.press(undo) } else { desk.by_hand("{delete}\r") }
  desk.by_hand("Brno\r")
  for key in [redo, undo, redo, undo] {
    desk.press(key)
    expect desk.entries() == "Brno\n"
  }
}

test "undoing a choice removes only an entry that it created, with no count or mark left" {
  (before, by_hand, undone) = each(
    ("", "", ""),
    ("teh -> the", "", "teh -> the, accepted 0\n"),
    ("", "\t", "teh -> the, accepted 0, always\n"),
    ("", "\t\t", "teh -> the, accepted 0, never\n"),
    ("", "teh -> the, accepted 2\r", "teh -> the, accepted 1\n"),
    ("", "{delete}\r", ""),
    ("", "{delete}\rteh -> the, accepted 1\r", "teh -> the, accepted 1\n"),
    ("teh -> the, accepted 4294967295, never", "", "teh -> the, accepted 4294967295, never\n"),
  )
  var desk = Desk.new(entries: before)
  desk.press("teh cat\t\r")
  desk.by_hand(by_hand)
  done = desk.entries()
  for _ in 0..2 {
    expect desk.after(undo) == "teh cat|" and desk.entries() == undone
    expect desk.after(redo) == "the cat|" and desk.entries() == done
  }
}

test "what's done by hand between undo and redo stands" {
  (before, by_hand, redone, undone) = each(
    ("", "teh -> the\r", "teh -> the, accepted 1\n", "teh -> the, accepted 0\n"),
    ("teh -> the, accepted 2", "{delete}\r", "", ""),
  )
  var desk = Desk.new(entries: before)
  desk.press("teh\t\r{undo}")
  desk.by_hand(by_hand)
  expect desk.after(redo) == "the|" and desk.entries() == redone
  expect desk.after(undo) == "teh|" and desk.entries() == undone
}

test "undoing a choice puts the offers back in their old order" {
  var desk = Desk.new(list: few_words)
  expect desk.press("teh\t3 teh\t").text().contains("1 tea")
  expect desk.press("{undo.repeat(3)}\t").text().contains("1 the")
}

test "Ctrl-A corrects every place, as one acceptance and one step" {
  var desk = Desk.new("Teh cat, TEH dog and (teh) end", columns: 80)
  expect desk.after("\t{everywhere}") == "The cat, THE dog and (the) end|" and desk.app.menu is none
  expect desk.bottom_line() == "Corrected \"teh\" in 3 places."
  expect desk.entries() == "teh -> the, accepted 1\n"
  expect desk.after(undo) == "Teh cat, TEH dog and (teh) end|" and desk.entries() == ""
  expect desk.bottom_line(undo) == "Nothing to undo."
  expect desk.after(redo) == "The cat, THE dog and (the) end|"
  expect desk.entries() == "teh -> the, accepted 1\n"
}

test "Ctrl-A takes the choice that's selected" {
  var desk = Desk.new("fomr me and fomr you", columns: 80)
  shown = desk.press("\t").text()
  expect shown.contains("1 form ") and shown.contains("2 for ")
  expect desk.after(down + everywhere) == "for me and for you|"
  expect desk.entries() == "fomr -> for, accepted 1\n"
}

test "the cursor keeps its place through Ctrl-A, undo and redo" {
  var desk = Desk.new("dont go, dont stay, dont", columns: 80)
  desk.press(letter_start + right.repeat(14))
  expect desk.after("\t{everywhere}") == "don't go, don't |stay, don't"
  expect desk.after(undo) == "dont go, dont |stay, dont"
  expect desk.after(redo) == "don't go, don't |stay, don't"
}

test "the bottom line has the mistake as the menu's own place had it" {
  var desk = Desk.new("DONT dont", columns: 80)
  expect desk.after("{letter_start}\t{everywhere}") == "|DON'T don't"
  expect desk.bottom_line() == "Corrected \"DONT\" in 2 places."
}

test "Ctrl-A changes only whole words" {
  var desk = Desk.new("tehran teh-cat teh", columns: 80)
  expect desk.after("\t{everywhere}") == "tehran teh-cat the|"
  expect desk.bottom_line() == "Corrected \"teh\" in 1 place."
}

test "Ctrl-A corrects two words wherever they have one space between them" {
  var desk = Desk.new("thec at and Thec at, thec\nat thec at", columns: 80)
  expect desk.press("\t").text().contains("1 the cat  for \"thec at\"")
  expect desk.after(everywhere) == "the cat and The cat, thec\nat the cat|"
  expect desk.bottom_line() == "Corrected \"thec at\" in 3 places."
}

test "Ctrl-A counts once toward making a correction automatic, and says when it is" {
  var desk = Desk.new("teh teh teh", "teh -> the, accepted 1", columns: 80)
  expect desk.after("\t{everywhere}") == "the the the|"
  expect desk.entries() == "teh -> the, accepted 2\n"
  expect desk.after(" teh ") == "the the the teh |"
  expect desk.after("\t{everywhere}") == "the the the the |"
  expect desk.entries() == "teh -> the, accepted 3\n"
  expect desk.bottom_line()
    == "Corrected \"teh\" in 1 place. \"teh\" is corrected as you type from now on."
}

test "Ctrl-A does nothing with no menu, and Enter and the digits still correct one place" {
  var desk = Desk.new("teh teh", columns: 80)
  expect desk.after(everywhere) == "teh teh|" and desk.bottom_line(undo) == "Nothing to undo."
  expect desk.after(each("\t\r", "\t1")) == "teh the|"
}

test "with no menu, Ctrl-A ends no run, and doesn't stop Backspace putting a word back" {
  var desk = Desk.new(entries: "teh -> the, always")
  expect desk.after("teh {everywhere}{backspace}") == "teh |"
  expect desk.after("c{everywhere}at{undo}") == "teh |"
}

test "Ctrl-A leaves a menu with no choices open" {
  var desk = Desk.new("zzzzqq zzzzqq", columns: 80)
  before = desk.press("\t").text()
  expect before.contains("No corrections found") and desk.press(everywhere).text() == before
  expect desk.app.letter.text == "zzzzqq zzzzqq" and desk.entries() == ""
}

test "Ctrl-A leaves a word that was put back alone, unless the menu is on it" {
  var desk = Desk.new("dont teh ", "teh -> the, always", columns: 80)
  desk.press("teh {backspace}dont\t{everywhere}")
  expect desk.after("\t\t{everywhere}") == "don't the teh don't|"
  expect desk.bottom_line().starts_with("Corrected \"teh\" in 1 place.")
  expect desk.after("{undo}\t{everywhere}") == "don't the the don't|"
  expect desk.after("{undo}{undo}\t\t\t{everywhere}") == "dont the teh dont|"
}

test "Ctrl-A makes a correction that's marked \"never\", and leaves it marked" {
  var desk = Desk.new("teh teh", "teh -> the, never", columns: 80)
  expect desk.after("\t{everywhere} teh ") == "the the teh |"
  expect desk.entries() == "teh -> the, accepted 1, never\n"
}

test "the menu's hints show Ctrl-A, and fit in 80 columns" {
  var desk = Desk.new("teh", columns: 80)
  line = desk.bottom_line("\t")
  expect line.contains("Ctrl-A") and line.ends_with("Esc closes")
}

test "Ctrl-A leaves alone a word with a soft or a non-breaking hyphen" {
  var desk = Desk.new(entries: "Tehran")
  others = "Teh\u{ad}ran, teh\u{2011}cat, teh\u{2010}cat and"
  expect underlined(desk.press(pasted("{others} teh") + end))
    == ["teh\u{2011}cat", "teh\u{2010}cat", "teh"]
  expect desk.after("\t{everywhere}") == "{others} the|"
  expect desk.bottom_line() == "Corrected \"teh\" in 1 place."
}

test "a no-break space ends a word with digits, and other hyphens don't make a word unknown" {
  var desk = Desk.new()
  expect underlined(desk.press(pasted("let\u{ad}ter well\u{2011}known teh\u{a0}5"))) == ["teh"]
}

test "a correction drops a soft hyphen, and keeps the word's own kind of hyphen" {
  (typed, corrected, entry) = each(
    ("te\u{ad}h", "the|", "teh -> the"),
    ("teh\u{2011}cat", "the\u{2011}cat|", "teh-cat -> the-cat"),
  )
  var desk = Desk.new(typed, columns: 80)
  expect desk.after("\t\r") == corrected and desk.entries() == "{entry}, accepted 1\n"
}

test "a cursor that's just before a word stays before it when a correction is chosen" {
  var desk = Desk.new("teh cat", columns: 80)
  expect desk.after("{letter_start}for \t{each("\r", "1")}") == "for |the cat"
  expect desk.after(undo) == "for |teh cat" and desk.after(redo) == "for |the cat"
  expect desk.after("me ") == "for me |the cat"
}

test "wherever the cursor is, every key that chooses leaves it in its place in the text" {
  (mistake, fix) = each(("teh", "the"), ("dont", "don't"), ("thec at", "the cat"))
  text = "a {mistake} go"
  for at in 0..=text.size {
    var desk = Desk.new(text, columns: 80)
    shown = desk.after(letter_start + right.repeat(at))
    expected = if shown.contains(mistake) { shown.replace(mistake, fix) } else { "a {fix}| go" }
    for key in ["\r", "1", everywhere] {
      expect desk.after("\t{key}") == expected
      expect desk.after(undo) == shown and desk.after(redo) == expected
      desk.press(undo)
    }
  }
}
