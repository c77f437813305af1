import ./personal_text
import ./tests/helpers/apps {
  after_typing, move_to, new_app, offers, taught_app, type_in, unknown_words,
}
import ./tests/helpers/samples { new_speller, plural_pairs, sample_words }

test "a learned mistake is corrected at the next space or line break" {
  expect after_typing("Teh cat (teh), TEH\ni teh") == "The cat (the), THE\nI teh"
  expect after_typing("th ecat. ") == "the cat. "
}

test "an accepted word isn't changed, and nothing is changed to an unknown one" {
  expect after_typing("form zzz ") == "form zzz "
}

test "a \"never\" for two words doesn't stop a correction of one of them" {
  var app = new_app(entries: "a teh -> a the, never\nteh -> the, always")
  type_in(edit app, "a teh ")
  expect app.letter.text == "a the "
}

test "an address, a word with digits or a paste is never corrected" {
  text = each("teh.com ", "www.teh ", "http://a/teh ", "a@teh ", "teh2 ", "2-teh ", "teh-2 ")
  expect after_typing(text) == text

  var app = taught_app()
  app.apply(:paste("teh "))
  expect app.letter.text == "teh "
}

test "Backspace puts back what was typed, and it's left alone there but not elsewhere" {
  expect after_typing("a tEh, <") == "a tEh, "
  expect after_typing("teh <<\n") == "teh\n"
  expect after_typing("teh <<<<<teh teh ") == "teh the "
  expect after_typing("th ecat << ") == "th ecat "
}

test "a word that was put back stays so when its letters are typed again" {
  expect after_typing("teh <^T>$< ") == "Teh "
  expect after_typing("Teh <^>t^so $< ") == "so teh "
  expect after_typing("teh <^T>E>H>$<, ") == "TEH, "
  expect after_typing("teh <^>>>teh^so $< ") == "so teh "
  expect after_typing("teh <cat^>>>>teh ") == "teh cat"
}

test "a word that was put back stays so if Backspace goes too far, or it's retyped in quotes" {
  expect after_typing("a teh <<<<<< teh ") == "a teh "
  expect after_typing("teh <<<<<\"teh\" ") == "\"teh\" "
}

test "a word that was put back isn't corrected along with its neighbor, or by halves" {
  expect after_typing("hte <y ") == "hte y " and after_typing("hte <<<<<a hte ") == "a the "
  expect after_typing("ecat <^th $< ") == "th ecat "
  expect after_typing("o rm^f$ <^~~> ") == "fo rm "
}

test "a word that was put back is left alone when its deletion is undone" {
  expect after_typing("a teh <cat^{">".repeat(9)}%{"~".repeat(5)} ") == "a teh  cat"
  expect after_typing("a teh <cat{"<".repeat(9)}%^{"~".repeat(5)} ") == "a teh  cat"

  // The mark goes back from the word that had come into its place.
  var app = taught_app()
  app.apply(:paste("teh "))
  type_in(edit app, "teh <^$<<<<<%&%^~~~ $< ")
  expect app.letter.text == "the  teh "
}

test "a word that was put back is left alone when its typing is redone, or done again" {
  lead = each("", "a ", "yes,", "a (")
  expect after_typing("{lead}teh %%%{"&".repeat(lead.count(" ") + 1)}< teh ") == "{lead}teh the "
  expect after_typing("{lead}teh %%%{lead}teh teh ") == "{lead}teh the "

  var app = taught_app()
  app.apply(:paste("a cat and teh"))
  type_in(edit app, " %%%" + each("& ", "a cat and teh "))
  expect app.letter.text == "a cat and teh "
}

test "several words that were undone are each left alone when they're typed again" {
  text = each("teh cat teh ", "a teh, teh teh\n")
  expect after_typing("{text}{"%".repeat(9)}{text}teh ") == "{text}the "
}

test "redoing a correction doesn't lift the block on what was typed" {
  expect after_typing("teh %&%< ") == "teh " and after_typing("teh %&<<<<teh teh ") == "teh the "
}

test "another mistake in the same place is still corrected" {
  expect after_typing("teh <<<<<hte ") == "the "
  expect after_typing("i <<and ") == "and " and after_typing("teh <<y ") == "they "
}

test "the third acceptance makes a correction automatic" {
  var app = taught_app()
  for _ in 0..3 {
    type_in(edit app, "adn ")
    expect app.letter.undoable is none
    app.apply(:offer_corrections)
    app.apply_to_menu(:choose(0))
  }

  expect app.notice.contains("from now on")
  type_in(edit app, "adn ")
  expect app.letter.text == "and and and and "
}

table Fragment | keys: Str {
  typo         | "teh"
  first_half   | "th"
  second_half  | "ecat"
  word         | "cat"
  wide         | "é日"
  accent       | "\u{301}"
  dot          | "."
  digit        | "7"
  space        | " "
}

type Step = fragment(Fragment) | on_letter(Action) | on_menu(MenuAction) | resize(u8, u8)

test "after any keys, a space changes nothing that Backspace doesn't put back for good" (
  steps: List<Step>,
  last: Fragment,
) {
  var app = taught_app()
  for step in steps {
    match step {
      :fragment(fragment) => type_in(edit app, fragment.keys)
      :on_letter(action) => app.apply(action)
      :on_menu(action) => app.apply_to_menu(action)
      :resize(columns, rows) => app.fit_page(columns, rows)
    }
  }

  type_in(edit app, last.keys)
  typed = "{app.letter.text[..app.letter.cursor]} {app.letter.text[app.letter.cursor..]}"
  type_in(edit app, " ")
  if app.letter.text != typed {
    type_in(edit app, "<")
    expect app.letter.text == typed
    type_in(edit app, "< ")
    expect app.letter.text == typed
  }
}

type Side = before | after

// Each of these leaves the word as it was, but for its capitals.
type Rework =
  | write_around(Side, Fragment)
  | delete_around(Side)
  | retype_letter(at: u8, is_capital: Bool, order: Order)
  | retype_word(is_capital: Bool)

type Order = delete_first | type_before_it | type_after_it

// `start` is where the word "teh" is, before and after.
fn make_rework(edit app: App, edit start: Size, rework: Rework) {
  match rework {
    :write_around(:before, fragment) => {
      move_to(edit app, start)
      type_in(edit app, "{fragment.keys} ")
      start = app.letter.cursor
    }
    :write_around(:after, fragment) => {
      move_to(edit app, start + 3)
      type_in(edit app, " {fragment.keys}")
    }
    :delete_around(:before) => {
      move_to(edit app, 0)
      while start > 0 {
        size = app.letter.text.size
        type_in(edit app, ">")
        start -= size - app.letter.text.size
      }
    }
    :delete_around(:after) => {
      move_to(edit app, start + 3)
      while app.letter.text.size > start + 3 { type_in(edit app, ">") }
    }
    :retype_letter(at, is_capital, order) => {
      index = Int(at) % 3
      key = (if is_capital { "TEH" } else { "teh" })[index..index + 1]
      move_to(edit app, start + index)
      type_in(edit app, match order {
        :delete_first => ">{key}"
        :type_before_it => "{key}>"
        :type_after_it => "~{key}"
      })

      if order is :type_after_it {
        move_to(edit app, start + index)
        type_in(edit app, ">")
      }
    }
    :retype_word(is_capital) => {
      move_to(edit app, start + 3)
      type_in(edit app, if is_capital { "<<<Teh" } else { "<<<teh" })
    }
  }
}

test "however it's reworked, a word that was put back is left alone, and a new one isn't" (
  reworks: List<Rework>,
) {
  var app = taught_app(), start: Size = 0
  type_in(edit app, "teh <")
  for rework in reworks {
    make_rework(edit app, edit start, rework)
    var tried = copy app
    move_to(edit tried, start + 3)
    type_in(edit tried, " teh ")
    expect tried.letter.text[start..].lower_ascii().starts_with("teh the ")
  }
}

test "however much is erased and typed again, a word that was put back is left alone" {
  lead = each("", "a ", "é日 cat,\n(")
  mistake = each("teh", "i", "th ecat")
  text = "{lead}{mistake} "
  erased = each(1..=text.char_count())
  again = "<".repeat(erased) + Text.from_chars(text.char_list().last_items(erased))
  expect after_typing("{text}<{again.repeat(each(1, 2))}teh ") == "{text}the "
}

test "a word that was put back is left alone when it's typed again inside any punctuation" {
  (opening, closing) = each(("\"", "\""), ("'", "'"), ("(“", "”),"), ("—", ""), ("...", "?"))
  expect after_typing("a teh <<<<<{opening}teh{closing} teh ") == "a {opening}teh{closing} the "
}

const slips_onto_marks = [
  ('l', ";"),
  ('p', ";"),
  ('\'', ";"),
  ('m', ","),
  ('k', ","),
  ('l', ","),
  ('p', "["),
  ('\'', "["),
]

// Returns each sample word that has the key between two letters, and the word with the mark there.
fn slips_onto(key: Char, mark: Str) -> List<(Text, Text)> {
  var found = List<(Text, Text)>()
  for word in sample_words.words() {
    for at in 1..word.size - 1 {
      if Char(word[at]) == key { found.push((word, "{word[..at]}{mark}{word[at + 1..]}")) }
    }
  }

  found
}

test "every slip onto a mark is one unknown word, unless it's in an address or beside a digit" {
  (key, mark) = each(slips_onto_marks)
  typed = slips_onto(key, mark).flat_map(((_, slip)) => [copy slip, slip.upper_ascii()])
  var app = new_app()
  for slip in typed {
    app.apply(:paste("({slip}), {slip}2 2{mark}{slip} a.com/{slip} {slip}@a\n"))
  }

  expect not typed.is_empty() and unknown_words(app) == typed
}

test "every kind of slip onto a mark is offered back, learned, put back and added" {
  (key, mark) = each(slips_onto_marks)
  (meant, slip) = slips_onto(key, mark).min_by(((word, _)) => word.size) else panic("there's one")
  var app = new_app()
  for _ in 0..3 {
    type_in(edit app, "{slip} ")
    expect offers(edit app).first() == meant
    app.apply_to_menu(:choose(0))
  }

  type_in(edit app, "{slip} {slip} << ")
  expect app.letter.text == "{meant} ".repeat(4) + "{slip} "
  app.apply(:offer_corrections)
  app.apply_to_menu(:add_word)

  // Adding it doesn't add its halves, in this run or the next.
  var before = new_app(), after = new_app(entries: personal_text.format(app.speller.personal))
  type_in(edit before, "{slip.replace(mark, " ")} ")
  type_in(edit after, "{slip} {slip.replace(mark, " ")} ")
  expect unknown_words(app) == [] and unknown_words(after) == unknown_words(before)
  expect after.letter.text.starts_with(slip)
}

test "a slip onto a mark that was put back is left alone, however much is typed again" {
  var app = new_app(entries: "ti,e -> time, always\nso,e ti,e -> some time, always")
  text = each("", "yes,") + each("ti,e ", "so,e ti,e ")
  erased = each(1..=text.size)
  type_in(edit app, "{text}<{"<".repeat(erased)}{text.last_bytes(erased)}ti,e ")
  expect app.letter.text == "{text}time "
}

test "only one mark with a fitting neighbor joins two words, and the left pair wins" {
  (typed, expected) = each(
    ("ti,,e ti;e ti:e ti, e", "ti e ti e ti e ti e"),
    ("so,e,se", "so,e se"),
    ("no,e,se", "e,se"),
    ("ti,e,ti,e", "ti,e ti,e"),
    ("tI,e eng,ish ho[ing well-,nown long-ti,e’s", "tI,e eng,ish ho[ing nown long-ti,e’s"),
  )
  var app = new_app()
  type_in(edit app, "{typed} ")
  expect unknown_words(app).join(" ") == expected
}

test "the neighbors' words come before likelier guesses, but after what has been accepted" {
  var app = new_app(entries: "Tike\ntie\ntile\nx,y -> xy, accepted 9")
  type_in(edit app, "ti,e")
  expect offers(edit app).first_items(4) == ["tile", "time", "Tike", "tie"]
  app.apply_to_menu(:choose(3))
  type_in(edit app, " TI,E")
  expect offers(edit app).first_items(4) == ["TIE", "TIKE", "TILE", "TIME"]
  type_in(edit app, " {"long-".repeat(50)}ho[e")
  expect offers(edit app) == ["{"long-".repeat(50)}hope"]
}

test "addresses, digits and two real words aren't corrected, whatever their marks" {
  var app = new_app(entries: "ti,e -> time, always\nyes,no -> yes, always")
  type_in(edit app, "ti,e2 www.example.com/ti,e yes,no ")
  expect app.letter.text == "ti,e2 www.example.com/ti,e yes,no " and unknown_words(app) == []
}

test "half of a slip onto a mark isn't corrected, alone or with its neighbor" {
  var app = new_app(entries: "t -> it, always\nt he -> the, always")
  type_in(edit app, "don;t he don;t ime ")
  expect app.letter.text == "don;t he don;t ime "
  app.apply(:offer_corrections)
  expect app.menu is some(open) and open.choices.all(choice => choice.span == open.word)
}

test "an added word with a mark is never guessed, and an entry of two words still brings both" {
  var app = new_app(entries: "ti,e\nAnna,Brno")
  type_in(edit app, "Anna Brno tie ")
  expect unknown_words(app) == ["tie"] and not offers(edit app).any(offer => offer.has(','))
}

test "with a full list, only the dictionary's words take endings without apostrophes" {
  (pairs, unknown) = each((10_000, "writting cats truely"), (9_999, "truely"))
  list = plural_pairs(pairs) + "writ writing grue truly cat"
  var app = new_app("writting cats cat's writing blogs blogging truely", "blog", list)
  expect unknown_words(app).join(" ") == unknown

  offered = offers(edit app)
  expect offered.has("gruely") == (pairs == 9_999)
  if pairs == 10_000 { expect offered.first() == "truly" }
}

// Right words, mistakes, words that have a mistake as a part, and what's left alone.
const typeset_words = [
  "teh", "Teh,", "hTe", "Tehran", "teh-cat", "well-teh-known", "Well-Knwon", "teh's", "don;t",
  "ti,e", "ti", "th ecat", "teh.com", "http:teh", "teh2", "5",
]

// What the writer sees of a letter: its unknown words, the offers for the last of them, and what
// Ctrl-A then makes of it.
fn reactions(speller: Speller, text: Str) -> List<Text> {
  var app = App.new(text, speller)
  seen = unknown_words(app) + offers(edit app)
  app.apply_to_menu(:choose_everywhere)
  seen + [app.letter.text, personal_text.format(app.speller.personal)]
}

test "a soft hyphen anywhere in a word changes nothing that can be seen" {
  set_time_limit(120s)
  speller = new_speller(sample_words, "Tehran\nti -> it, accepted 1")
  word = each(typeset_words)
  for ending in ["", " teh", " ti"] {
    plain = reactions(speller, word + ending)
    for at in 1..word.size {
      if word[at - 1] == ' ' or word[at] == ' ' { continue }

      marked = word[..at] + "\u{ad}".repeat(1 + at % 2) + word[at..]
      seen = reactions(speller, marked + ending)
      expect seen.map(text => text.replace("\u{ad}", "")) == plain

      // It goes with a correction of its word, and with nothing else.
      if word.bytes[at - 1].is_letter() and word.bytes[at].is_letter() {
        letter = seen[seen.size - 2]
        expect letter.contains("\u{ad}") == plain[plain.size - 2].starts_with(word)
        expect not seen[seen.size - 1].contains("\u{ad}")
      }
    }
  }
}

test "every kind of hyphen is treated as the plain one is, and stays the kind that it was" {
  speller = new_speller(sample_words, "Tehran")
  hyphen = each("\u{2010}", "\u{2011}")
  text = each(typeset_words.filter(word => word.has('-'))) + each("", " teh")
  plain = reactions(speller, text)
  seen = reactions(speller, text.replace("-", hyphen))
  expect seen.last() == plain.last()
  expect seen[..seen.size - 1] == plain[..plain.size - 1].map(shown => shown.replace("-", hyphen))
}

test "each hyphen and each place keeps its own kind, however the correction is made" {
  (text, corrected) = each(
    ("teh\u{2011}big-cat\u{2010}dog", "the\u{2011}big-cat\u{2010}dog"),
    ("we-ll\u{2011}known", "well\u{2011}known"),
    ("teh-cat teh\u{2010}cat TEH\u{2011}CAT", "the-cat the\u{2010}cat THE\u{2011}CAT"),
    ("wk w\u{ad}k", "well\u{2011}known well\u{2011}known"),
  )
  var typed = new_app(entries: """
    teh-cat -> the\u{2011}cat, always
    teh-big-cat\u{2011}dog -> the-big-cat-dog, always
    we-ll-known -> well-known, always
    wk -> well\u{2011}known, always
    """)
  var chosen = App.new(text, typed.speller)
  chosen.apply(:offer_corrections)
  chosen.apply_to_menu(:choose_everywhere)
  type_in(edit typed, "{text} ")
  expect chosen.letter.text == corrected and typed.letter.text == "{corrected} "
}

test "a word isn't finished by any kind of hyphen, and + adds it with plain ones" {
  var app = new_app()
  (hyphen, added) =
    each(("\u{ad}", "zorbquux"), ("\u{2010}", "zorb-quux"), ("\u{2011}", "zorb-quux"))
  type_in(edit app, "zorb{hyphen}")
  expect unknown_words(app) == []
  type_in(edit app, "quux {added} ")
  type_in(edit app, "^")
  app.apply(:offer_corrections)
  app.apply_to_menu(:add_word)
  expect unknown_words(app) == [] and personal_text.format(app.speller.personal) == "{added}\n"
}

test "the same words are underlined beside a no-break space as beside a space" {
  speller = new_speller(sample_words, "Tehran")
  for first in typeset_words {
    for second in typeset_words {
      expect unknown_words(App.new("{first}\u{a0}{second}", speller))
        == unknown_words(App.new("{first} {second}", speller))
    }
  }
}

test "a space corrects the word whose punctuation it follows, even across a no-break space" {
  expect after_typing("5\u{a0}teh teh\u{a0}! ") == "5\u{a0}the the\u{a0}! "
  text = "teh\u{a0}" + each("", "5 ", "a.com ", "www. ", "cat ")
  expect after_typing(text) == text
}

table Filler | text: Str {
  mistake    | "teh"
  capital    | "(Teh)"
  short      | "a"
  long       | "well-known,"
  slip       | "don;t"
  number     | "2nd"
  wide       | "é日"
}

type Fillers = List<Filler> where it.size <= 4
type Erasing = backspaces | undos

fn spaced(fillers: [Filler]) -> Text { fillers.map(filler => "{filler.text} ").join("") }

// Returns the number of each word that's left alone as put back, counting from 0.
fn spared_words(app: App) -> List<Int> {
  words.all_words(app.letter.text)
    .filter(word => app.letter.is_kept(word))
    .map(word => app.letter.text[..word.start].count(" "))
}

// The letter has `before` and `after`. Between them `erased` and a put-back "teh" are written and
// erased, and `again` is written instead.
test "only a word that's written in an erased put-back word's place is spared for it" (
  before: Fillers,
  erased: Fillers,
  again: Fillers,
  after: Fillers,
  erasing: Erasing,
  is_pasted: Bool,
) {
  var app = taught_app(spaced(before) + spaced(after))
  move_to(edit app, spaced(before).size)
  app.apply(:paste(spaced(erased)))
  type_in(edit app, "teh <")
  type_in(
    edit app,
    if erasing is :undos { "%%" } else { "<".repeat(spaced(erased).char_count() + 4) },
  )
  expect app.letter.text == spaced(before) + spaced(after) and spared_words(app) == []

  // Nothing is corrected from here on, so that every mistake stays to be asked about.
  app.set_personal(Personal {})
  for written, filler in again {
    if is_pasted {
      app.apply(:paste("{filler.text} "))
    } else {
      type_in(edit app, "{filler.text} ")
    }

    is_back = written >= erased.size and again[erased.size] is :mistake | :capital
    expect spared_words(app) == if is_back { [before.size + erased.size] } else { [] }
  }
}

// `keys` begin where a put-back word has just been erased from between `before` and `after`.
fn spared_after(before: Str, mistake: Str, after: Str, keys: Str) -> List<Int> {
  var app = taught_app(before + after)
  move_to(edit app, before.size)
  type_in(edit app, "{mistake} <{"<".repeat(mistake.size + 1)}")
  app.set_personal(Personal {})
  type_in(edit app, keys)
  spared_words(app)
}

test "a word that was in the letter isn't spared, however it's touched in a put-back word's place" {
  keys = each("", "x<", "\"", "t>", "~~~ ", "~~~<h", "~~~> ", "~~~x<", ">>>%", ">>>%~~~ ", ">>>%&%")
  expect spared_after("a ", "teh", "teh cat", keys) == []
}

test "a word that's written somewhere else isn't spared when it slides into the place" {
  expect spared_after("", "teh", "", "a teh^>>" + each("", "$ ", "$,")) == []
}

test "a word is spared in the place however it comes to be typed there" {
  keys =
    each("th^~~~e", "txeh^~~~>", "te^I$h", "big cat^~~>>>>$<<<teh", "te^~~~~ cat^~~~~h", "x%teh")
  expect spared_after("a ", "teh", "", keys) == [1]
}

test "a word is spared in the place once it's parted from a number or an address that follows" {
  expect spared_after("a ", "teh", each("2nd", "a.com"), "(teh) ") == [1]
}

test "half of a put-back pair doesn't take in a word that was in the letter" {
  var app = taught_app("ecat")
  type_in(edit app, "^th ecat <<<<<<")
  expect app.letter.text == "th ecat" and not spared_words(app).has(1)
}

test "what undo brings back of a put-back word can be typed out again" {
  expect after_typing("teh <<<$<<%h ") == "teh " and after_typing("a teh %%%&teh ") == "a teh "
}
