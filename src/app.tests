import ./personal_text
import ./tests/helpers/apps { after_typing, new_app, offers, taught_app, type_in, unknown_words }
import ./tests/helpers/samples { new_speller, plural_pairs, sample_words }

test "an address, a word with digits or a paste is never corrected" {
  text = each("teh.com ", "www.teh ", "http://a/teh ", "a@teh ", "teh2 ", "2-teh ", "teh-2 ")
  expect after_typing(text) == text

  var app = taught_app()
  app.apply(:paste("teh "))
  expect app.letter.text == "teh "
}

const slips_onto_marks = [
  ('l', ";"),
  ('p', ";"),
  ('\'', ";"),
  ('m', ","),
  ('k', ","),
  ('l', ","),
  ('p', "["),
  ('\'', "["),
]

// Returns each sample word that has the key between two letters, and the word with the mark there.
fn slips_onto(key: Char, mark: Str) -> List<(Text, Text)> {
  var found = List<(Text, Text)>()
  for word in sample_words.words() {
    for at in 1..word.size - 1 {
      if Char(word[at]) == key { found.push((word, "{word[..at]}{mark}{word[at + 1..]}")) }
    }
  }

  found
}

test "every slip onto a mark is one unknown word, unless it's in an address or beside a digit" {
  (key, mark) = each(slips_onto_marks)
  typed = slips_onto(key, mark).flat_map(((_, slip)) => [copy slip, slip.upper_ascii()])
  var app = new_app()
  for slip in typed {
    app.apply(:paste("({slip}), {slip}2 2{mark}{slip} a.com/{slip} {slip}@a\n"))
  }

  expect not typed.is_empty() and unknown_words(app) == typed
}

test "every kind of slip onto a mark is offered back, learned, put back and added" {
  (key, mark) = each(slips_onto_marks)
  (meant, slip) = slips_onto(key, mark).min_by(((word, _)) => word.size) else panic("there's one")
  var app = new_app()
  for _ in 0..3 {
    type_in(edit app, "{slip} ")
    expect offers(edit app).first() == meant
    app.apply_to_menu(:choose(0))
  }

  type_in(edit app, "{slip} {slip} << ")
  expect app.letter.text == "{meant} ".repeat(4) + "{slip} "
  app.apply(:offer_corrections)
  app.apply_to_menu(:add_word)

  // Adding it doesn't add its halves, in this run or the next.
  var before = new_app(), after = new_app(entries: personal_text.format(app.speller.personal))
  type_in(edit before, "{slip.replace(mark, " ")} ")
  type_in(edit after, "{slip} {slip.replace(mark, " ")} ")
  expect unknown_words(app) == [] and unknown_words(after) == unknown_words(before)
  expect after.letter.text.starts_with(slip)
}

test "a slip onto a mark that was put back is left alone, however much is typed again" {
  var app = new_app(entries: "ti,e -> time, always\nso,e ti,e -> some time, always")
  text = each("", "yes,") + each("ti,e ", "so,e ti,e ")
  erased = each(1..=text.size)
  type_in(edit app, "{text}<{"<".repeat(erased)}{text.last_bytes(erased)}ti,e ")
  expect app.letter.text == "{text}time "
}

test "only one mark with a fitting neighbor joins two words, and the left pair wins" {
  (typed, expected) = each(
    ("ti,,e ti;e ti:e ti, e", "ti e ti e ti e ti e"),
    ("so,e,se", "so,e se"),
    ("no,e,se", "e,se"),
    ("ti,e,ti,e", "ti,e ti,e"),
    ("tI,e eng,ish ho[ing well-,nown long-ti,e’s", "tI,e eng,ish ho[ing nown long-ti,e’s"),
  )
  var app = new_app()
  type_in(edit app, "{typed} ")
  expect unknown_words(app).join(" ") == expected
}

test "the neighbors' words come before likelier guesses, but after what has been accepted" {
  var app = new_app(entries: "Tike\ntie\ntile\nx,y -> xy, accepted 9")
  type_in(edit app, "ti,e")
  expect offers(edit app).first_items(4) == ["tile", "time", "Tike", "tie"]
  app.apply_to_menu(:choose(3))
  type_in(edit app, " TI,E")
  expect offers(edit app).first_items(4) == ["TIE", "TIKE", "TILE", "TIME"]
  type_in(edit app, " {"long-".repeat(50)}ho[e")
  expect offers(edit app) == ["{"long-".repeat(50)}hope"]
}

test "addresses, digits and two real words aren't corrected, whatever their marks" {
  var app = new_app(entries: "ti,e -> time, always\nyes,no -> yes, always")
  type_in(edit app, "ti,e2 www.example.com/ti,e yes,no ")
  expect app.letter.text == "ti,e2 www.example.com/ti,e yes,no " and unknown_words(app) == []
}

test "half of a slip onto a mark isn't corrected, alone or with its neighbor" {
  var app = new_app(entries: "t -> it, always\nt he -> the, always")
  type_in(edit app, "don;t he don;t ime ")
  expect app.letter.text == "don;t he don;t ime "
  app.apply(:offer_corrections)
  expect app.menu is some(open) and open.choices.all(choice => choice.span == open.word)
}

test "an added word with a mark is never guessed, and an entry of two words still brings both" {
  var app = new_app(entries: "ti,e\nAnna,Brno")
  type_in(edit app, "Anna Brno tie ")
  expect unknown_words(app) == ["tie"] and not offers(edit app).any(offer => offer.has(','))
}

test "with a full list, only the dictionary's words take endings without apostrophes" {
  (pairs, unknown) = each((10_000, "writting cats truely"), (9_999, "truely"))
  list = plural_pairs(pairs) + "writ writing grue truly cat"
  var app = new_app("writting cats cat's writing blogs blogging truely", "blog", list)
  expect unknown_words(app).join(" ") == unknown

  offered = offers(edit app)
  expect offered.has("gruely") == (pairs == 9_999)
  if pairs == 10_000 { expect offered.first() == "truly" }
}

// Right words, mistakes, words that have a mistake as a part, and what's left alone.
const typeset_words = [
  "teh", "Teh,", "hTe", "Tehran", "teh-cat", "well-teh-known", "Well-Knwon", "teh's", "don;t",
  "ti,e", "ti", "th ecat", "teh.com", "http:teh", "teh2", "5",
]

// What the writer sees of a letter: its unknown words, the offers for the last of them, and what
// Ctrl-A then makes of it.
fn reactions(speller: Speller, text: Str) -> List<Text> {
  var app = App.new(text, speller)
  seen = unknown_words(app) + offers(edit app)
  app.apply_to_menu(:choose_everywhere)
  seen + [app.letter.text, personal_text.format(app.speller.personal)]
}

test "a soft hyphen anywhere in a word changes nothing that can be seen" {
  set_time_limit(120s)
  speller = new_speller(sample_words, "Tehran\nti -> it, accepted 1")
  word = each(typeset_words)
  for ending in ["", " teh", " ti"] {
    plain = reactions(speller, word + ending)
    for at in 1..word.size {
      if word[at - 1] == ' ' or word[at] == ' ' { continue }

      marked = word[..at] + "\u{ad}".repeat(1 + at % 2) + word[at..]
      seen = reactions(speller, marked + ending)
      expect seen.map(text => text.replace("\u{ad}", "")) == plain

      // It goes with a correction of its word, and with nothing else.
      if word.bytes[at - 1].is_letter() and word.bytes[at].is_letter() {
        letter = seen[seen.size - 2]
        expect letter.contains("\u{ad}") == plain[plain.size - 2].starts_with(word)
        expect not seen[seen.size - 1].contains("\u{ad}")
      }
    }
  }
}

test "every kind of hyphen is treated as the plain one is, and stays the kind that it was" {
  speller = new_speller(sample_words, "Tehran")
  hyphen = each("\u{2010}", "\u{2011}")
  text = each(typeset_words.filter(word => word.has('-'))) + each("", " teh")
  plain = reactions(speller, text)
  seen = reactions(speller, text.replace("-", hyphen))
  expect seen.last() == plain.last()
  expect seen[..seen.size - 1] == plain[..plain.size - 1].map(shown => shown.replace("-", hyphen))
}

test "each hyphen and each place keeps its own kind, however the correction is made" {
  (text, corrected) = each(
    ("teh\u{2011}big-cat\u{2010}dog", "the\u{2011}big-cat\u{2010}dog"),
    ("we-ll\u{2011}known", "well\u{2011}known"),
    ("teh-cat teh\u{2010}cat TEH\u{2011}CAT", "the-cat the\u{2010}cat THE\u{2011}CAT"),
    ("wk w\u{ad}k", "well\u{2011}known well\u{2011}known"),
  )
  var typed = new_app(entries: """
    teh-cat -> the\u{2011}cat, always
    teh-big-cat\u{2011}dog -> the-big-cat-dog, always
    we-ll-known -> well-known, always
    wk -> well\u{2011}known, always
    """)
  var chosen = App.new(text, typed.speller)
  chosen.apply(:offer_corrections)
  chosen.apply_to_menu(:choose_everywhere)
  type_in(edit typed, "{text} ")
  expect chosen.letter.text == corrected and typed.letter.text == "{corrected} "
}

test "a word isn't finished by any kind of hyphen, and + adds it with plain ones" {
  var app = new_app()
  (hyphen, added) =
    each(("\u{ad}", "zorbquux"), ("\u{2010}", "zorb-quux"), ("\u{2011}", "zorb-quux"))
  type_in(edit app, "zorb{hyphen}")
  expect unknown_words(app) == []
  type_in(edit app, "quux {added} ")
  type_in(edit app, "^")
  app.apply(:offer_corrections)
  app.apply_to_menu(:add_word)
  expect unknown_words(app) == [] and personal_text.format(app.speller.personal) == "{added}\n"
}

test "the same words are underlined beside a no-break space as beside a space" {
  speller = new_speller(sample_words, "Tehran")
  for first in typeset_words {
    for second in typeset_words {
      expect unknown_words(App.new("{first}\u{a0}{second}", speller))
        == unknown_words(App.new("{first} {second}", speller))
    }
  }
}

test "a space corrects the word whose punctuation it follows, even across a no-break space" {
  expect after_typing("5\u{a0}teh teh\u{a0}! ") == "5\u{a0}the the\u{a0}! "
  text = "teh\u{a0}" + each("", "5 ", "a.com ", "www. ", "cat ")
  expect after_typing(text) == text
}
