// A Session runs the view with no terminal.
import ./tests/helpers/desk { Desk, underlined }
import ./tests/helpers/key_codes { down, left, pasted }
import ./tests/helpers/samples { few_words }

test "an unknown word is underlined once it's finished" {
  var desk = Desk.new(list: few_words)
  expect underlined(desk.press("Teh")) == []
  expect underlined(desk.press(" cat don'")) == ["Teh"]
  expect underlined(desk.press("t sta,")) == ["Teh", "sta"]
  expect underlined(desk.press(" www.exmple.com b2b adn")) == ["Teh", "sta"]
  expect underlined(desk.press(left)) == ["Teh", "sta", "adn"]
}

test "nothing that's left alone is underlined, or taken into a correction of its neighbors" {
  run = each(
    "ecat.com/th",
    "ecat@th",
    "ecat-2-th",
    "ecat://th",
    "ecat٣th",
    "ecaté.éth",
    "www.",
    "http:th",
  )
  var desk = Desk.new("th {run} ecat", list: few_words)
  expect underlined(desk.press("")) == ["th", "ecat"]
  desk.press("\t" + each("", "\t") + down.repeat(each(0..4)) + "\r")
  expect desk.app.letter.text.contains(" {run} ") and desk.app.letter.text != "th {run} ecat"
}

test "a word that's broken over two rows is underlined on both" {
  var desk = Desk.new("x".repeat(60), list: few_words)
  expect underlined(desk.press("")) == ["x".repeat(58), "xx"]
}

test "a slip onto punctuation is underlined whole, and the word that was meant comes first" {
  var desk = Desk.new(entries: "don\nt")
  expect underlined(desk.press("don;t i;m ti,e ho[e yes,no yes,don;t "))
    == ["don;t", "i;m", "ti,e", "ho[e", "don;t"]
  desk.press("\t1".repeat(5))
  expect desk.app.letter.text == "don't I'm time hope yes,no yes,don't "
}

test "a no-break space ends a word with digits, and other hyphens don't make a word unknown" {
  var desk = Desk.new()
  expect underlined(desk.press(pasted("let\u{ad}ter well\u{2011}known teh\u{a0}5"))) == ["teh"]
}

test "a correction drops a soft hyphen, and keeps the word's own kind of hyphen" {
  (typed, corrected, entry) = each(
    ("te\u{ad}h", "the|", "teh -> the"),
    ("teh\u{2011}cat", "the\u{2011}cat|", "teh-cat -> the-cat"),
  )
  var desk = Desk.new(typed, columns: 80)
  expect desk.after("\t\r") == corrected and desk.entries() == "{entry}, accepted 1\n"
}
