import ./menu { Menu }
import ./tests/helpers/samples { new_speller }

const listed = "a and at café cat dear don't London sir the time well-known"

// The menu is opened on the word that follows the bar, and `fix` is chosen there.
fn everywhere(marked: Str, fix: Str, entries: Str = "") -> Text {
  speller = new_speller(listed, entries)
  var letter = Letter.new(marked.replace("|", ""))
  word = menu.unknown_from(speller, letter.text, marked.find_or_end('|')) else panic("there's one")
  choice = copy Menu.new(speller, letter.text, word).choices.first_where(offer => offer.text == fix)
    else panic("it's offered")
  letter.replace_all(of_choice(speller, letter, choice))
  letter.text
}

test "the same word is corrected on both sides, with the capitals and apostrophes of each place" {
  expect everywhere("TEH tEh |Teh, (teh)\nteh", "The") == "THE The The, (the)\nthe"
  expect everywhere("do’nt |do'nt DO’NT", "don't") == "don’t don't DON’T"
  expect everywhere("|cafè CAFÈ cafe\u{300}", "café") == "café CAFÉ café"
  expect everywhere("|ds Ds DS", "dear sir", "ds -> dear sir") == "dear sir Dear sir DEAR SIR"
}

test "a word that's only listed whole has no capital for each part, as in its own menu" {
  expect everywhere("|wellknown WellKnown", "well-known") == "well-known Well-known"
  expect everywhere("|wellknown WellKnown", "well-known", "well\nknown") == "well-known Well-Known"
}

test "a part of a word, an address or a word with digits isn't the same mistake" {
  other =
    each("tehran", "teh-cat", "teh's", "teh.com", "a@teh", "http://a/teh", "teh2", "2,teh", "te h")
  expect everywhere("{other} |teh {other}", "the") == "{other} the {other}"
}

test "a slip onto a mark is one mistake, and its halves aren't others" {
  expect everywhere("|ti,e and,Ti,e ti, e", "time") == "time and,Time ti, e"
  expect everywhere("|ti ti,e ti", "at", "ti -> at") == "at ti,e at"
}

test "a place that's accepted with its own capitals is left alone" {
  expect everywhere("London |london LONDON lONdon", "London") == "London London LONDON London"
  expect everywhere("Teh |teh TEH teh", "the", "Teh") == "Teh the TEH the"
}

test "two words are the same mistake only with one space between them" {
  other = each("thec\nat", "thec  at", "thec\tat", "thec, at", "thec,at", "thec ate", "thec at.com")
  expect everywhere("{other} (Thec at) |thec at", "the cat") == "{other} (The cat) the cat"
}

test "where two places overlap, the menu's own wins, and otherwise the earlier" {
  entries = "ds ds -> sir"
  expect everywhere("|ds ds ds ds ds", "sir", entries) == "sir sir ds"
  expect everywhere("ds ds |ds ds ds ds", "sir", entries) == "ds sir sir ds"
  expect everywhere("ds ds ds, ds |ds", "sir", entries) == "sir ds, sir"
}

test "a place that's left alone doesn't stand in the way of one that overlaps it" {
  expect everywhere("Ds Ds ds, |ds ds", "sir", "Ds\nds ds -> sir") == "Ds Sir, sir"
}
