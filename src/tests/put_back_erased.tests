// Rule 4, for a put-back word that has been erased or undone: it keeps its place, and no other word
// is spared for it.
import /src/app { App }
import /src/personal { Personal }
import /src/words
import ./helpers/apps { after_typing, move_to, taught_app, type_in }
import ./helpers/desk { Desk }
import ./helpers/key_codes { backspace, delete, everywhere, home, pasted, undo }

table Filler | text: Str {
  mistake    | "teh"
  capital    | "(Teh)"
  short      | "a"
  long       | "well-known,"
  slip       | "don;t"
  number     | "2nd"
  wide       | "é日"
}

type Fillers = List<Filler> where it.size <= 4

type Erasing = backspaces | undos

fn spaced(fillers: [Filler]) -> Text { fillers.map(filler => "{filler.text} ").join("") }

// Returns the number of each word that's left alone as put back, counting from 0.
fn spared_words(app: App) -> List<Int> {
  words.all_words(app.letter.text)
    .filter(word => app.letter.is_put_back(word))
    .map(word => app.letter.text[..word.start].count(" "))
}

// `keys` begin where a put-back word has just been erased from between `before` and `after`.
fn spared_after(before: Str, mistake: Str, after: Str, keys: Str) -> List<Int> {
  var app = taught_app(before + after)
  move_to(edit app, before.size)
  type_in(edit app, "{mistake} <{"<".repeat(mistake.size + 1)}")
  app.set_personal(Personal {})
  type_in(edit app, keys)
  spared_words(app)
}

// It's left alone when it's written again

test "a word that was put back stays so if Backspace goes too far, or it's retyped in quotes" {
  expect after_typing("a teh <<<<<< teh ") == "a teh "
  expect after_typing("teh <<<<<\"teh\" ") == "\"teh\" "
}

test "however much is erased and typed again, a word that was put back is left alone" {
  lead = each("", "a ", "é日 cat,\n(")
  mistake = each("teh", "i", "th ecat")
  text = "{lead}{mistake} "
  erased = each(1..=text.char_count())
  again = "<".repeat(erased) + Text.from_chars(text.char_list().last_items(erased))
  expect after_typing("{text}<{again.repeat(each(1, 2))}teh ") == "{text}the "
}

test "a word that was put back is left alone when it's typed again inside any punctuation" {
  (opening, closing) = each(("\"", "\""), ("'", "'"), ("(“", "”),"), ("—", ""), ("...", "?"))
  expect after_typing("a teh <<<<<{opening}teh{closing} teh ") == "a {opening}teh{closing} the "
}

test "a word that was put back is left alone when its typing is redone, or done again" {
  lead = each("", "a ", "yes,", "a (")
  expect after_typing("{lead}teh %%%{"&".repeat(lead.count(" ") + 1)}< teh ") == "{lead}teh the "
  expect after_typing("{lead}teh %%%{lead}teh teh ") == "{lead}teh the "

  var app = taught_app()
  app.apply(:paste("a cat and teh"))
  type_in(edit app, " %%%" + each("& ", "a cat and teh "))
  expect app.letter.text == "a cat and teh "
}

test "several words that were undone are each left alone when they're typed again" {
  text = each("teh cat teh ", "a teh, teh teh\n")
  expect after_typing("{text}{"%".repeat(9)}{text}teh ") == "{text}the "
}

test "a word is spared in the place however it comes to be typed there" {
  keys =
    each("th^~~~e", "txeh^~~~>", "te^I$h", "big cat^~~>>>>$<<<teh", "te^~~~~ cat^~~~~h", "x%teh")
  expect spared_after("a ", "teh", "", keys) == [1]
}

test "a word is spared in the place once it's parted from a number or an address that follows" {
  expect spared_after("a ", "teh", each("2nd", "a.com"), "(teh) ") == [1]
}

// Only its own place is spared

test "a put-back word that's erased keeps its place, and an earlier word doesn't take it" {
  var desk = Desk.new("teh cat", "teh -> the, always", columns: 80)
  expect desk.after(" teh {backspace.repeat(10)}") == "teh|"
  if each(true, false) {
    expect desk.after(" cat teh ") == "the cat teh |"
  } else {
    expect desk.after("{pasted(" cat teh dog teh")}\t{everywhere}") == "the cat teh dog the|"
    expect desk.bottom_line().starts_with("Corrected \"teh\" in 2 places.")
  }
}

test "a put-back word's place is counted in words, so those before it can be mended" {
  (typed, erased, again, letter) = each(
    ("my ct teh ", 6, "at teh ", "my cat teh |"),
    ("my ct teh ", 7, "big cat teh ", "my big cat the |"),
    ("dont teh ", 5, "\t\r teh ", "don't teh |"),
  )
  var desk = Desk.new(entries: "teh -> the, always")
  expect desk.after(typed + backspace.repeat(1 + erased) + again) == letter
}

test "after a sentence is undone, only mistakes in the same places go uncorrected" {
  var desk = Desk.new(entries: "teh -> the, always")
  expect desk.after("so teh cat and teh dog {undo.repeat(8)}") == "|"
  (typed, letter) =
    each(("teh house and teh car ", "the house and the car |"), ("so teh ", "so teh |"))
  expect desk.after(typed) == letter
}

// The letter has `before` and `after`. Between them `erased` and a put-back "teh" are written and
// erased, and `again` is written instead.
test "only a word that's written in an erased put-back word's place is spared for it" (
  before: Fillers,
  erased: Fillers,
  again: Fillers,
  after: Fillers,
  erasing: Erasing,
  is_pasted: Bool,
) {
  var app = taught_app(spaced(before) + spaced(after))
  move_to(edit app, spaced(before).size)
  app.apply(:paste(spaced(erased)))
  type_in(edit app, "teh <")
  type_in(
    edit app,
    if erasing is :undos { "%%" } else { "<".repeat(spaced(erased).char_count() + 4) },
  )
  expect app.letter.text == spaced(before) + spaced(after) and spared_words(app) == []

  // Nothing is corrected from here on, so that every mistake stays to be asked about.
  app.set_personal(Personal {})
  for written, filler in again {
    if is_pasted {
      app.apply(:paste("{filler.text} "))
    } else {
      type_in(edit app, "{filler.text} ")
    }

    is_back = written >= erased.size and again[erased.size] is :mistake | :capital
    expect spared_words(app) == if is_back { [before.size + erased.size] } else { [] }
  }
}

test "a word that was in the letter isn't spared, however it's touched in a put-back word's place" {
  keys = each("", "x<", "\"", "t>", "~~~ ", "~~~<h", "~~~> ", "~~~x<", ">>>%", ">>>%~~~ ", ">>>%&%")
  expect spared_after("a ", "teh", "teh cat", keys) == []
}

test "a word that's written somewhere else isn't spared when it slides into the place" {
  expect spared_after("", "teh", "", "a teh^>>" + each("", "$ ", "$,")) == []
}

test "half of a put-back pair doesn't take in a word that was in the letter" {
  var app = taught_app("ecat")
  type_in(edit app, "^th ecat <<<<<<")
  expect app.letter.text == "th ecat" and not spared_words(app).has(1)
}

test "words that Delete took before it reached a put-back word don't count toward its place" {
  var desk = Desk.new(entries: "teh -> the, always")
  expect desk.after("cat teh {backspace}{home}{delete.repeat(8)}") == "|"
  (typed, letter) = each(("cat teh ", "cat the |"), ("teh ", "teh |"))
  expect desk.after(typed) == letter
}

test "an address or a slip onto a comma counts as two words, and a word with a hyphen as one" {
  (first, is_two_words) = each(("example.com", true), ("ti,e", true), ("well-known", false))
  (lead, has_two_words) = each(("my cat", true), ("my -", false))
  var desk = Desk.new(entries: "teh -> the, always")
  expect desk.after("{first} teh {backspace}") == "{first} teh |"
  expect desk.after(backspace.repeat(desk.app.letter.text.size)) == "|"
  expect desk.after("{lead} teh ")
    == if is_two_words == has_two_words { "{lead} teh |" } else { "{lead} the |" }
}
