// Rule 10: Ctrl-A makes a correction in every place that has the mistake. slow_model.tests tries
// the rule on any keys.
import /src/letter { Letter, splice_at }
import /src/menu { Menu }
import /src/places
import ./helpers/apps { with_cursor }
import ./helpers/desk { Desk, underlined }
import ./helpers/key_codes {
  backspace, down, end, everywhere, letter_start, pasted, redo, right, undo,
}
import ./helpers/samples { new_speller }

const listed = "a and at café cat dear don't London sir the time well-known"

// The menu is opened on the word that follows the bar, and `fix` is chosen there.
fn corrected_everywhere(with_bar: Str, fix: Str, entries: Str = "") -> Text {
  speller = new_speller(listed, entries)
  var letter = Letter.new(with_bar.replace("|", ""))
  word =
    menu.unknown_from(speller, letter.text, with_bar.find_or_end('|')) else panic("there's one")
  choice = copy Menu.new(speller, letter.text, word).choices.first_where(offer => offer.text == fix)
    else panic("it's offered")
  letter.replace_all(places.of_choice(speller, letter, choice))
  letter.text
}

// What the key does

test "Ctrl-A corrects every place, as one acceptance and one step" {
  var desk = Desk.new("Teh cat, TEH dog and (teh) end", columns: 80)
  expect desk.after("\t{everywhere}") == "The cat, THE dog and (the) end|" and desk.app.menu is none
  expect desk.bottom_line() == "Corrected \"teh\" in 3 places."
  expect desk.entries() == "teh -> the, accepted 1\n"
  expect desk.after(undo) == "Teh cat, TEH dog and (teh) end|" and desk.entries() == ""
  expect desk.bottom_line(undo) == "Nothing to undo."
  expect desk.after(redo) == "The cat, THE dog and (the) end|"
  expect desk.entries() == "teh -> the, accepted 1\n"
}

test "Ctrl-A takes the choice that's selected" {
  var desk = Desk.new("fomr me and fomr you", columns: 80)
  shown = desk.press("\t").text()
  expect shown.contains("1 form ") and shown.contains("2 for ")
  expect desk.after(down + everywhere) == "for me and for you|"
  expect desk.entries() == "fomr -> for, accepted 1\n"
}

test "Ctrl-A counts once toward making a correction automatic, and says when it is" {
  var desk = Desk.new("teh teh teh", "teh -> the, accepted 1", columns: 80)
  expect desk.after("\t{everywhere}") == "the the the|"
  expect desk.entries() == "teh -> the, accepted 2\n"
  expect desk.after(" teh ") == "the the the teh |"
  expect desk.after("\t{everywhere}") == "the the the the |"
  expect desk.entries() == "teh -> the, accepted 3\n"
  expect desk.bottom_line()
    == "Corrected \"teh\" in 1 place. \"teh\" is corrected as you type from now on."
}

test "Ctrl-A makes a correction that says \"never\", and it still does" {
  var desk = Desk.new("teh teh", "teh -> the, never", columns: 80)
  expect desk.after("\t{everywhere} teh ") == "the the teh |"
  expect desk.entries() == "teh -> the, accepted 1, never\n"
}

test "the cursor keeps its place through Ctrl-A, undo and redo" {
  var desk = Desk.new("dont go, dont stay, dont", columns: 80)
  desk.press(letter_start + right.repeat(14))
  expect desk.after("\t{everywhere}") == "don't go, don't |stay, don't"
  expect desk.after(undo) == "dont go, dont |stay, dont"
  expect desk.after(redo) == "don't go, don't |stay, don't"
}

test "several places change in one step, and the cursor keeps its place among them" {
  (cursor, expected) = each(
    (0, "|three a b é"),
    (1, "three| a b é"),
    (3, "three| a b é"),
    (4, "three |a b é"),
    (6, "three a| b é"),
    (8, "three a |b é"),
    (10, "three a b |é"),
    (13, "three a b é|"),
  )
  var letter = Letter.new("two one b six")
  letter.move_to(cursor)
  before = with_cursor(letter)
  letter.replace_all([splice_at(0, 3, "three"), splice_at(4, 7, "a"), splice_at(10, 13, "é")])
  for _ in 0..2 {
    expect with_cursor(letter) == expected
    _ = letter.retrace(:undo, lesson => lesson)
    expect with_cursor(letter) == before and letter.retrace(:undo, lesson => lesson) is none
    _ = letter.retrace(:redo, lesson => lesson)
  }
}

test "the bottom line has the mistake as the menu's own place had it" {
  var desk = Desk.new("DONT dont", columns: 80)
  expect desk.after("{letter_start}\t{everywhere}") == "|DON'T don't"
  expect desk.bottom_line() == "Corrected \"DONT\" in 2 places."
}

test "Ctrl-A does nothing with no menu, and Enter and the digits still correct one place" {
  var desk = Desk.new("teh teh", columns: 80)
  expect desk.after(everywhere) == "teh teh|" and desk.bottom_line(undo) == "Nothing to undo."
  expect desk.after(each("\t\r", "\t1")) == "teh the|"
}

test "with no menu, Ctrl-A ends no run, and doesn't stop Backspace putting a word back" {
  var desk = Desk.new(entries: "teh -> the, always")
  expect desk.after("teh {everywhere}{backspace}") == "teh |"
  expect desk.after("c{everywhere}at{undo}") == "teh |"
}

test "Ctrl-A leaves a menu with no choices open" {
  var desk = Desk.new("zzzzqq zzzzqq", columns: 80)
  before = desk.press("\t").text()
  expect before.contains("No corrections found") and desk.press(everywhere).text() == before
  expect desk.app.letter.text == "zzzzqq zzzzqq" and desk.entries() == ""
}

test "the menu's hints show Ctrl-A, and fit in 80 columns" {
  var desk = Desk.new("teh", columns: 80)
  line = desk.bottom_line("\t")
  expect line.contains("Ctrl-A") and line.ends_with("Esc closes")
}

// Which places it changes

test "the same word is corrected on both sides, with the capitals and apostrophes of each place" {
  expect corrected_everywhere("TEH tEh |Teh, (teh)\nteh", "The") == "THE The The, (the)\nthe"
  expect corrected_everywhere("do’nt |do'nt DO’NT", "don't") == "don’t don't DON’T"
  expect corrected_everywhere("|cafè CAFÈ cafe\u{300}", "café") == "café CAFÉ café"
  expect corrected_everywhere("|ds Ds DS", "dear sir", "ds -> dear sir")
    == "dear sir Dear sir DEAR SIR"
}

test "a word that's only listed whole has no capital for each part, as in its own menu" {
  expect corrected_everywhere("|wellknown WellKnown", "well-known") == "well-known Well-known"
  expect corrected_everywhere("|wellknown WellKnown", "well-known", "well\nknown")
    == "well-known Well-Known"
}

test "Ctrl-A changes only whole words" {
  var desk = Desk.new("tehran teh-cat teh", columns: 80)
  expect desk.after("\t{everywhere}") == "tehran teh-cat the|"
  expect desk.bottom_line() == "Corrected \"teh\" in 1 place."
}

test "a part of a word, an address or a word with digits isn't the same mistake" {
  other =
    each("tehran", "teh-cat", "teh's", "teh.com", "a@teh", "http://a/teh", "teh2", "2,teh", "te h")
  expect corrected_everywhere("{other} |teh {other}", "the") == "{other} the {other}"
}

test "Ctrl-A leaves alone a word with a soft or a non-breaking hyphen" {
  var desk = Desk.new(entries: "Tehran")
  others = "Teh\u{ad}ran, teh\u{2011}cat, teh\u{2010}cat and"
  expect underlined(desk.press(pasted("{others} teh") + end))
    == ["teh\u{2011}cat", "teh\u{2010}cat", "teh"]
  expect desk.after("\t{everywhere}") == "{others} the|"
  expect desk.bottom_line() == "Corrected \"teh\" in 1 place."
}

test "a slip onto punctuation is one mistake, and its halves aren't others" {
  expect corrected_everywhere("|ti,e and,Ti,e ti, e", "time") == "time and,Time ti, e"
  expect corrected_everywhere("|ti ti,e ti", "at", "ti -> at") == "at ti,e at"
}

test "a place that's accepted with its own capitals is left alone" {
  expect corrected_everywhere("London |london LONDON lONdon", "London")
    == "London London LONDON London"
  expect corrected_everywhere("Teh |teh TEH teh", "the", "Teh") == "Teh the TEH the"
}

test "Ctrl-A leaves a word that was put back alone, unless the menu is on it" {
  var desk = Desk.new("dont teh ", "teh -> the, always", columns: 80)
  desk.press("teh {backspace}dont\t{everywhere}")
  expect desk.after("\t\t{everywhere}") == "don't the teh don't|"
  expect desk.bottom_line().starts_with("Corrected \"teh\" in 1 place.")
  expect desk.after("{undo}\t{everywhere}") == "don't the the don't|"
  expect desk.after("{undo}{undo}\t\t\t{everywhere}") == "dont the teh dont|"
}

test "Ctrl-A corrects two words wherever they have one space between them" {
  var desk = Desk.new("thec at and Thec at, thec\nat thec at", columns: 80)
  expect desk.press("\t").text().contains("1 the cat  for \"thec at\"")
  expect desk.after(everywhere) == "the cat and The cat, thec\nat the cat|"
  expect desk.bottom_line() == "Corrected \"thec at\" in 3 places."
}

test "two words are the same mistake only with one space between them" {
  other = each("thec\nat", "thec  at", "thec\tat", "thec, at", "thec,at", "thec ate", "thec at.com")
  expect corrected_everywhere("{other} (Thec at) |thec at", "the cat")
    == "{other} (The cat) the cat"
}

test "where two places overlap, the menu's own wins, and otherwise the earlier" {
  entries = "ds ds -> sir"
  expect corrected_everywhere("|ds ds ds ds ds", "sir", entries) == "sir sir ds"
  expect corrected_everywhere("ds ds |ds ds ds ds", "sir", entries) == "ds sir sir ds"
  expect corrected_everywhere("ds ds ds, ds |ds", "sir", entries) == "sir ds, sir"
}

test "a place that's left alone doesn't stand in the way of one that overlaps it" {
  expect corrected_everywhere("Ds Ds ds, |ds ds", "sir", "Ds\nds ds -> sir") == "Ds Sir, sir"
}
