import ./made_up
import ./personal_text
import ./word_list { WordList }

const listed = "a and cat form from I the they"

const dictionary = """
  teh -> the, always
  th ecat -> the cat, always
  i -> I, always
  form -> from, always
  hte -> the, always
  hte y -> they, always
  tehy -> they, always
  iand -> and, always
  ecat -> cat, always
  fo rm -> form, always
  fo -> from, always
  zzz -> unlisted, always
  """

fn new_app() -> App {
  var app = App.new("", Speller.new(WordList.parse(listed)))
  app.set_personal(personal_text.parse(dictionary))
  app
}

// A < stands for Backspace, a > for Delete, a ^ for Ctrl-Home, a $ for Ctrl-End, a ~ for Right,
// a % for Ctrl-Z and a & for Ctrl-Y.
fn App.type_in(edit self, keys: Str) {
  for key in keys.chars {
    @apply(match key {
      '<' => :backspace
      '>' => :delete
      '^' => :move(:letter_start)
      '$' => :move(:letter_end)
      '~' => :move(:right)
      '%' => :retrace(:undo)
      '&' => :retrace(:redo)
      '\n' => :new_line
      else => :type_char(key)
    })
  }
}

fn after_typing(keys: Str) -> Text {
  var app = new_app()
  app.type_in(keys)
  app.letter.text
}

test "a learned mistake is corrected at the next space or line break" {
  expect after_typing("Teh cat (teh), TEH\ni teh") == "The cat (the), THE\nI teh"
  expect after_typing("th ecat. ") == "the cat. "
}

test "an accepted word isn't changed, and nothing is changed to an unknown one" {
  expect after_typing("form zzz ") == "form zzz "
}

test "a \"never\" for two words doesn't stop a correction of one of them" {
  var app = sample_app("a teh -> a the, never\nteh -> the, always")
  app.type_in("a teh ")
  expect app.letter.text == "a the "
}

test "an address, a word with digits or a paste is never corrected" {
  text = each("teh.com ", "www.teh ", "http://a/teh ", "a@teh ", "teh2 ", "2-teh ", "teh-2 ")
  expect after_typing(text) == text

  var app = new_app()
  app.apply(:paste("teh "))
  expect app.letter.text == "teh "
}

test "Backspace puts back what was typed, and it's left alone there but not elsewhere" {
  expect after_typing("a tEh, <") == "a tEh, "
  expect after_typing("teh <<\n") == "teh\n"
  expect after_typing("teh <<<<<teh teh ") == "teh the "
  expect after_typing("th ecat << ") == "th ecat "
}

test "a word that was put back stays so when its letters are typed again" {
  expect after_typing("teh <^T>$< ") == "Teh "
  expect after_typing("Teh <^>t^so $< ") == "so teh "
  expect after_typing("teh <^T>E>H>$<, ") == "TEH, "
  expect after_typing("teh <^>>>teh^so $< ") == "so teh "
  expect after_typing("teh <cat^>>>>teh ") == "teh cat"
}

test "a word that was put back stays so if Backspace goes too far, or it's retyped in quotes" {
  expect after_typing("a teh <<<<<< teh ") == "a teh "
  expect after_typing("teh <<<<<\"teh\" ") == "\"teh\" "
}

test "a word that was put back isn't corrected along with its neighbor, or by halves" {
  expect after_typing("hte <y ") == "hte y " and after_typing("hte <<<<<a hte ") == "a the "
  expect after_typing("ecat <^th $< ") == "th ecat "
  expect after_typing("o rm^f$ <^~~> ") == "fo rm "
}

test "a word that was put back is left alone when its deletion is undone" {
  expect after_typing("a teh <cat^{">".repeat(9)}%{"~".repeat(5)} ") == "a teh  cat"
  expect after_typing("a teh <cat{"<".repeat(9)}%^{"~".repeat(5)} ") == "a teh  cat"

  // The mark goes back from the word that had come into its place.
  var app = new_app()
  app.apply(:paste("teh "))
  app.type_in("teh <^$<<<<<%&%^~~~ $< ")
  expect app.letter.text == "the  teh "
}

test "a word that was put back is left alone when its typing is redone, or done again" {
  lead = each("", "a ", "yes,", "a (")
  expect after_typing("{lead}teh %%%{"&".repeat(lead.count(" ") + 1)}< teh ") == "{lead}teh the "
  expect after_typing("{lead}teh %%%{lead}teh teh ") == "{lead}teh the "

  var app = new_app()
  app.apply(:paste("a cat and teh"))
  app.type_in(" %%%" + each("& ", "a cat and teh "))
  expect app.letter.text == "a cat and teh "
}

test "several words that were undone are each left alone when they're typed again" {
  text = each("teh cat teh ", "a teh, teh teh\n")
  expect after_typing("{text}{"%".repeat(9)}{text}teh ") == "{text}the "
}

test "redoing a correction doesn't lift the block on what was typed" {
  expect after_typing("teh %&%< ") == "teh " and after_typing("teh %&<<<<teh teh ") == "teh the "
}

test "another mistake in the same place is still corrected" {
  expect after_typing("teh <<<<<hte ") == "the "
  expect after_typing("i <<and ") == "and " and after_typing("teh <<y ") == "they "
}

test "the third acceptance makes a correction automatic" {
  var app = new_app()
  for _ in 0..3 {
    app.type_in("adn ")
    expect app.letter.undoable is none
    app.apply(:offer_corrections)
    app.apply_to_menu(:choose(0))
  }

  expect app.notice.contains("from now on")
  app.type_in("adn ")
  expect app.letter.text == "and and and and "
}

table Fragment | keys: Str {
  typo         | "teh"
  first_half   | "th"
  second_half  | "ecat"
  word         | "cat"
  wide         | "é日"
  accent       | "\u{301}"
  dot          | "."
  digit        | "7"
  space        | " "
}

type Step = fragment(Fragment) | on_letter(Action) | on_menu(MenuAction) | resize(u8, u8)

test "after any keys, a space changes nothing that Backspace doesn't put back for good" (
  steps: List<Step>,
  last: Fragment,
) {
  var app = new_app()
  for step in steps {
    match step {
      :fragment(fragment) => app.type_in(fragment.keys)
      :on_letter(action) => app.apply(action)
      :on_menu(action) => app.apply_to_menu(action)
      :resize(columns, rows) => app.fit_page(columns, rows)
    }
  }

  app.type_in(last.keys)
  typed = "{app.letter.text[..app.letter.cursor]} {app.letter.text[app.letter.cursor..]}"
  app.type_in(" ")
  if app.letter.text != typed {
    app.type_in("<")
    expect app.letter.text == typed
    app.type_in("< ")
    expect app.letter.text == typed
  }
}

type Side = before | after

// Each of these leaves the word as it was, but for its capitals.
type Rework =
  | write_around(Side, Fragment)
  | delete_around(Side)
  | retype_letter(at: u8, is_capital: Bool, order: Order)
  | retype_word(is_capital: Bool)

type Order = delete_first | type_before_it | type_after_it

// `start` is where the word "teh" is, before and after.
fn App.rework(edit self, edit start: Size, rework: Rework) {
  match rework {
    :write_around(:before, fragment) => {
      @letter.move_to(start)
      @type_in("{fragment.keys} ")
      start = @letter.cursor
    }
    :write_around(:after, fragment) => {
      @letter.move_to(start + 3)
      @type_in(" {fragment.keys}")
    }
    :delete_around(:before) => {
      @letter.move_to(0)
      while start > 0 {
        size = @letter.text.size
        @type_in(">")
        start -= size - @letter.text.size
      }
    }
    :delete_around(:after) => {
      @letter.move_to(start + 3)
      while @letter.text.size > start + 3 { @type_in(">") }
    }
    :retype_letter(at, is_capital, order) => {
      index = Int(at) % 3
      key = (if is_capital { "TEH" } else { "teh" })[index..index + 1]
      @letter.move_to(start + index)
      @type_in(match order {
        :delete_first => ">{key}"
        :type_before_it => "{key}>"
        :type_after_it => "~{key}"
      })

      if order is :type_after_it {
        @letter.move_to(start + index)
        @type_in(">")
      }
    }
    :retype_word(is_capital) => {
      @letter.move_to(start + 3)
      @type_in(if is_capital { "<<<Teh" } else { "<<<teh" })
    }
  }
}

test "however it's reworked, a word that was put back is left alone, and a new one isn't" (
  reworks: List<Rework>,
) {
  var app = new_app(), start: Size = 0
  app.type_in("teh <")
  for rework in reworks {
    app.rework(edit start, rework)
    var tried = copy app
    tried.letter.move_to(start + 3)
    tried.type_in(" teh ")
    expect tried.letter.text[start..].lower_ascii().starts_with("teh the ")
  }
}

test "however much is erased and typed again, a word that was put back is left alone" {
  lead = each("", "a ", "é日 cat,\n(")
  mistake = each("teh", "i", "th ecat")
  text = "{lead}{mistake} "
  erased = each(1..=text.char_count())
  again = "<".repeat(erased) + Text.from_chars(text.char_list().last_items(erased))
  expect after_typing("{text}<{again.repeat(each(1, 2))}teh ") == "{text}the "
}

test "a word that was put back is left alone when it's typed again inside any punctuation" {
  (opening, closing) = each(("\"", "\""), ("'", "'"), ("(“", "”),"), ("—", ""), ("...", "?"))
  expect after_typing("a teh <<<<<{opening}teh{closing} teh ") == "a {opening}teh{closing} the "
}

const sample_words: Str = embed "../sample/words.txt"

fn sample_app(entries: Str = "") -> App {
  var app = App.new("", Speller.new(WordList.parse(sample_words)))
  app.set_personal(personal_text.parse(entries))
  app
}

fn App.unknown_words(self) -> List<Text> {
  @underlined(Span { start: 0, end: @letter.text.size }).map(word => copy word.of(@letter.text))
}

fn App.offers(edit self) -> List<Text> {
  @apply(:offer_corrections)
  open = @menu else return []
  open.choices.map(choice => copy choice.text)
}

const slips_onto_marks = [
  ('l', ";"),
  ('p', ";"),
  ('\'', ";"),
  ('m', ","),
  ('k', ","),
  ('l', ","),
  ('p', "["),
  ('\'', "["),
]

// Returns each sample word that has the key between two letters, and the word with the mark there.
fn slips_onto(key: Char, mark: Str) -> List<(Text, Text)> {
  var found = List<(Text, Text)>()
  for word in sample_words.words() {
    for at in 1..word.size - 1 {
      if Char(word[at]) == key { found.push((word, "{word[..at]}{mark}{word[at + 1..]}")) }
    }
  }

  found
}

test "every slip onto a mark is one unknown word, unless it's in an address or beside a digit" {
  (key, mark) = each(slips_onto_marks)
  typed = slips_onto(key, mark).flat_map(((_, slip)) => [copy slip, slip.upper_ascii()])
  var app = sample_app()
  for slip in typed {
    app.apply(:paste("({slip}), {slip}2 2{mark}{slip} a.com/{slip} {slip}@a\n"))
  }

  expect not typed.is_empty() and app.unknown_words() == typed
}

test "every kind of slip onto a mark is offered back, learned, put back and added" {
  (key, mark) = each(slips_onto_marks)
  (meant, slip) = slips_onto(key, mark).min_by(((word, _)) => word.size) else panic("there's one")
  var app = sample_app()
  for _ in 0..3 {
    app.type_in("{slip} ")
    expect app.offers().first() == meant
    app.apply_to_menu(:choose(0))
  }

  app.type_in("{slip} {slip} << ")
  expect app.letter.text == "{meant} ".repeat(4) + "{slip} "
  app.apply(:offer_corrections)
  app.apply_to_menu(:add_word)

  // Adding it doesn't add its halves, in this run or the next.
  var before = sample_app(), after = sample_app(personal_text.format(app.speller.personal))
  before.type_in("{slip.replace(mark, " ")} ")
  after.type_in("{slip} {slip.replace(mark, " ")} ")
  expect app.unknown_words() == [] and after.unknown_words() == before.unknown_words()
  expect after.letter.text.starts_with(slip)
}

test "a slip onto a mark that was put back is left alone, however much is typed again" {
  var app = sample_app("ti,e -> time, always\nso,e ti,e -> some time, always")
  text = each("", "yes,") + each("ti,e ", "so,e ti,e ")
  erased = each(1..=text.size)
  app.type_in("{text}<{"<".repeat(erased)}{text.last_bytes(erased)}ti,e ")
  expect app.letter.text == "{text}time "
}

test "only one mark with a fitting neighbor joins two words, and the left pair wins" {
  (typed, expected) = each(
    ("ti,,e ti;e ti:e ti, e", "ti e ti e ti e ti e"),
    ("so,e,se", "so,e se"),
    ("no,e,se", "e,se"),
    ("ti,e,ti,e", "ti,e ti,e"),
    ("tI,e eng,ish ho[ing well-,nown long-ti,e’s", "tI,e eng,ish ho[ing nown long-ti,e’s"),
  )
  var app = sample_app()
  app.type_in("{typed} ")
  expect app.unknown_words().join(" ") == expected
}

test "the neighbors' words come before likelier guesses, but after what has been accepted" {
  var app = sample_app("Tike\ntie\ntile\nx,y -> xy, accepted 9")
  app.type_in("ti,e")
  expect app.offers().first_items(4) == ["tile", "time", "Tike", "tie"]
  app.apply_to_menu(:choose(3))
  app.type_in(" TI,E")
  expect app.offers().first_items(4) == ["TIE", "TIKE", "TILE", "TIME"]
  app.type_in(" {"long-".repeat(50)}ho[e")
  expect app.offers() == ["{"long-".repeat(50)}hope"]
}

test "addresses, digits and two real words aren't corrected, whatever their marks" {
  var app = sample_app("ti,e -> time, always\nyes,no -> yes, always")
  app.type_in("ti,e2 www.example.com/ti,e yes,no ")
  expect app.letter.text == "ti,e2 www.example.com/ti,e yes,no " and app.unknown_words() == []
}

test "half of a slip onto a mark isn't corrected, alone or with its neighbor" {
  var app = sample_app("t -> it, always\nt he -> the, always")
  app.type_in("don;t he don;t ime ")
  expect app.letter.text == "don;t he don;t ime "
  app.apply(:offer_corrections)
  expect app.menu is some(open) and open.choices.all(choice => choice.span == open.word)
}

test "an added word with a mark is never guessed, and an entry of two words still brings both" {
  var app = sample_app("ti,e\nAnna,Brno")
  app.type_in("Anna Brno tie ")
  expect app.unknown_words() == ["tie"] and not app.offers().any(offer => offer.has(','))
}

test "with a full list, only the dictionary's words take endings without apostrophes" {
  (pairs, unknown) = each((10_000, "writting cats truely"), (9_999, "truely"))
  list = WordList.parse(made_up.plural_pairs(pairs) + "writ writing grue truly cat")
  var app = App.new("writting cats cat's writing blogs blogging truely", Speller.new(list))
  app.set_personal(personal_text.parse("blog"))
  expect app.unknown_words().join(" ") == unknown

  offers = app.offers()
  expect offers.has("gruely") == (pairs == 9_999)
  if pairs == 10_000 { expect offers.first() == "truly" }
}

// Right words, mistakes, words that have a mistake as a part, and what's left alone.
const typeset_words = [
  "teh", "Teh,", "hTe", "Tehran", "teh-cat", "well-teh-known", "Well-Knwon", "teh's", "don;t",
  "ti,e", "ti", "th ecat", "teh.com", "http:teh", "teh2", "5",
]

fn App.with_letter(self, text: Str) -> App { App.new(text, @speller) }

// What the writer sees of a letter: its unknown words, the offers for the last of them, and what
// Ctrl-A then makes of it.
fn App.reactions(take self) -> List<Text> {
  seen = @unknown_words() + @offers()
  @apply_to_menu(:choose_everywhere)
  seen + [@letter.text, personal_text.format(@speller.personal)]
}

test "a soft hyphen anywhere in a word changes nothing that can be seen" {
  set_time_limit(120s)
  app = sample_app("Tehran\nti -> it, accepted 1")
  word = each(typeset_words)
  for ending in ["", " teh", " ti"] {
    plain = app.with_letter(word + ending).reactions()
    for at in 1..word.size {
      if word[at - 1] == ' ' or word[at] == ' ' { continue }

      marked = word[..at] + "\u{ad}".repeat(1 + at % 2) + word[at..]
      seen = app.with_letter(marked + ending).reactions()
      expect seen.map(text => text.replace("\u{ad}", "")) == plain

      // It goes with a correction of its word, and with nothing else.
      if word.bytes[at - 1].is_letter() and word.bytes[at].is_letter() {
        letter = seen[seen.size - 2]
        expect letter.contains("\u{ad}") == plain[plain.size - 2].starts_with(word)
        expect not seen[seen.size - 1].contains("\u{ad}")
      }
    }
  }
}

test "every kind of hyphen is treated as the plain one is, and stays the kind that it was" {
  app = sample_app("Tehran")
  hyphen = each("\u{2010}", "\u{2011}")
  text = each(typeset_words.filter(word => word.has('-'))) + each("", " teh")
  plain = app.with_letter(text).reactions()
  seen = app.with_letter(text.replace("-", hyphen)).reactions()
  expect seen.last() == plain.last()
  expect seen[..seen.size - 1] == plain[..plain.size - 1].map(shown => shown.replace("-", hyphen))
}

test "each hyphen and each place keeps its own kind, however the correction is made" {
  (text, corrected) = each(
    ("teh\u{2011}big-cat\u{2010}dog", "the\u{2011}big-cat\u{2010}dog"),
    ("we-ll\u{2011}known", "well\u{2011}known"),
    ("teh-cat teh\u{2010}cat TEH\u{2011}CAT", "the-cat the\u{2010}cat THE\u{2011}CAT"),
    ("wk w\u{ad}k", "well\u{2011}known well\u{2011}known"),
  )
  var typed = sample_app("""
    teh-cat -> the\u{2011}cat, always
    teh-big-cat\u{2011}dog -> the-big-cat-dog, always
    we-ll-known -> well-known, always
    wk -> well\u{2011}known, always
    """)
  var chosen = typed.with_letter(text)
  chosen.apply(:offer_corrections)
  chosen.apply_to_menu(:choose_everywhere)
  typed.type_in("{text} ")
  expect chosen.letter.text == corrected and typed.letter.text == "{corrected} "
}

test "a word isn't finished by any kind of hyphen, and + adds it with plain ones" {
  var app = sample_app()
  (hyphen, added) =
    each(("\u{ad}", "zorbquux"), ("\u{2010}", "zorb-quux"), ("\u{2011}", "zorb-quux"))
  app.type_in("zorb{hyphen}")
  expect app.unknown_words() == []
  app.type_in("quux {added} ")
  app.type_in("^")
  app.apply(:offer_corrections)
  app.apply_to_menu(:add_word)
  expect app.unknown_words() == [] and personal_text.format(app.speller.personal) == "{added}\n"
}

test "the same words are underlined beside a no-break space as beside a space" {
  app = sample_app("Tehran")
  for first in typeset_words {
    for second in typeset_words {
      expect app.with_letter("{first}\u{a0}{second}").unknown_words()
        == app.with_letter("{first} {second}").unknown_words()
    }
  }
}

test "a space corrects the word whose punctuation it follows, even across a no-break space" {
  expect after_typing("5\u{a0}teh teh\u{a0}! ") == "5\u{a0}the the\u{a0}! "
  text = "teh\u{a0}" + each("", "5 ", "a.com ", "www. ", "cat ")
  expect after_typing(text) == text
}

table Filler | text: Str {
  mistake    | "teh"
  capital    | "(Teh)"
  short      | "a"
  long       | "well-known,"
  slip       | "don;t"
  number     | "2nd"
  wide       | "é日"
}

type Fillers = List<Filler> where it.size <= 4
type Erasing = backspaces | undos

fn spaced(fillers: [Filler]) -> Text { fillers.map(filler => "{filler.text} ").join("") }

// Returns the number of each word that's left alone as put back, counting from 0.
fn App.spared_words(self) -> List<Int> {
  words.all_words(@letter.text)
    .filter(word => @letter.is_kept(word))
    .map(word => @letter.text[..word.start].count(" "))
}

// The letter has `before` and `after`. Between them `erased` and a put-back "teh" are written and
// erased, and `again` is written instead.
test "only a word that's written in an erased put-back word's place is spared for it" (
  before: Fillers,
  erased: Fillers,
  again: Fillers,
  after: Fillers,
  erasing: Erasing,
  is_pasted: Bool,
) {
  var app = new_app().with_letter(spaced(before) + spaced(after))
  app.letter.move_to(spaced(before).size)
  app.apply(:paste(spaced(erased)))
  app.type_in("teh <")
  app.type_in(if erasing is :undos { "%%" } else { "<".repeat(spaced(erased).char_count() + 4) })
  expect app.letter.text == spaced(before) + spaced(after) and app.spared_words() == []

  // Nothing is corrected from here on, so that every mistake stays to be asked about.
  app.set_personal(Personal {})
  for written, filler in again {
    if is_pasted { app.apply(:paste("{filler.text} ")) } else { app.type_in("{filler.text} ") }
    is_back = written >= erased.size and again[erased.size] is :mistake | :capital
    expect app.spared_words() == if is_back { [before.size + erased.size] } else { [] }
  }
}

// `keys` begin where a put-back word has just been erased from between `before` and `after`.
fn spared_after(before: Str, mistake: Str, after: Str, keys: Str) -> List<Int> {
  var app = new_app().with_letter(before + after)
  app.letter.move_to(before.size)
  app.type_in("{mistake} <{"<".repeat(mistake.size + 1)}")
  app.set_personal(Personal {})
  app.type_in(keys)
  app.spared_words()
}

test "a word that was in the letter isn't spared, however it's touched in a put-back word's place" {
  keys = each("", "x<", "\"", "t>", "~~~ ", "~~~<h", "~~~> ", "~~~x<", ">>>%", ">>>%~~~ ", ">>>%&%")
  expect spared_after("a ", "teh", "teh cat", keys) == []
}

test "a word that's written somewhere else isn't spared when it slides into the place" {
  expect spared_after("", "teh", "", "a teh^>>" + each("", "$ ", "$,")) == []
}

test "a word is spared in the place however it comes to be typed there" {
  keys =
    each("th^~~~e", "txeh^~~~>", "te^I$h", "big cat^~~>>>>$<<<teh", "te^~~~~ cat^~~~~h", "x%teh")
  expect spared_after("a ", "teh", "", keys) == [1]
}

test "a word is spared in the place once it's parted from a number or an address that follows" {
  expect spared_after("a ", "teh", each("2nd", "a.com"), "(teh) ") == [1]
}

test "half of a put-back pair doesn't take in a word that was in the letter" {
  var app = new_app().with_letter("ecat")
  app.type_in("^th ecat <<<<<<")
  expect app.letter.text == "th ecat" and not app.spared_words().has(1)
}

test "what undo brings back of a put-back word can be typed out again" {
  expect after_typing("teh <<<$<<%h ") == "teh " and after_typing("a teh %%%&teh ") == "a teh "
}
