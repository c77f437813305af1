// Soft hyphens, other kinds of hyphen and no-break spaces, which come with pasted text.
import /src/app { App }
import /src/letter { Span }
import /src/personal_text
import /src/speller { Speller }
import ./helpers/apps { new_app, offers, type_in, unknown_words }
import ./helpers/desk { Desk, underlined }
import ./helpers/key_codes { everywhere, undo }
import ./helpers/samples { new_speller, sample_words }

// Right words, mistakes, words that have a mistake as a part, and what's left alone.
const typeset_words = [
  "teh", "Teh,", "hTe", "Tehran", "teh-cat", "well-teh-known", "Well-Knwon", "teh's", "don;t",
  "ti,e", "ti", "th ecat", "teh.com", "http:teh", "teh2", "5",
]

// What the writer sees of a letter: its unknown words, the offers for the last of them, and what
// Ctrl-A then makes of it.
fn reactions(speller: Speller, text: Str) -> List<Text> {
  var app = App.new(text, speller)
  seen = unknown_words(app) + offers(edit app)
  app.apply_to_menu(:choose_everywhere)
  seen + [app.letter.text, personal_text.format(app.speller.personal)]
}

test "a soft hyphen anywhere in a word changes nothing that can be seen" {
  set_time_limit(120s)
  speller = new_speller(sample_words, "Tehran\nti -> it, accepted 1")
  word = each(typeset_words)
  for ending in ["", " teh", " ti"] {
    plain = reactions(speller, word + ending)
    for at in 1..word.size {
      if word[at - 1] == ' ' or word[at] == ' ' { continue }

      hyphenated = word[..at] + "\u{ad}".repeat(1 + at % 2) + word[at..]
      seen = reactions(speller, hyphenated + ending)
      expect seen.map(text => text.replace("\u{ad}", "")) == plain

      // It goes with a correction of its word, and with nothing else.
      if word.bytes[at - 1].is_letter() and word.bytes[at].is_letter() {
        letter = seen[seen.size - 2]
        expect letter.contains("\u{ad}") == plain[plain.size - 2].starts_with(word)
        expect not seen[seen.size - 1].contains("\u{ad}")
      }
    }
  }
}

test "a correction drops a soft hyphen, and keeps the word's own kind of hyphen" {
  (typed, corrected, entry) = each(
    ("te\u{ad}h", "the|", "teh -> the"),
    ("teh\u{2011}cat", "the\u{2011}cat|", "teh-cat -> the-cat"),
  )
  var desk = Desk.new(typed, columns: 80)
  expect desk.after("\t\r") == corrected and desk.entries() == "{entry}, accepted 1\n"
}

test "every kind of hyphen is treated as the plain one is, and stays the kind that it was" {
  speller = new_speller(sample_words, "Tehran")
  hyphen = each("\u{2010}", "\u{2011}")
  text = each(typeset_words.filter(word => word.has('-'))) + each("", " teh")
  plain = reactions(speller, text)
  seen = reactions(speller, text.replace("-", hyphen))
  expect seen.last() == plain.last()
  expect seen[..seen.size - 1] == plain[..plain.size - 1].map(shown => shown.replace("-", hyphen))
}

test "each hyphen and each place keeps its own kind, however the correction is made" {
  (text, corrected) = each(
    ("teh\u{2011}big-cat\u{2010}dog", "the\u{2011}big-cat\u{2010}dog"),
    ("we-ll\u{2011}known", "well\u{2011}known"),
    ("teh-cat teh\u{2010}cat TEH\u{2011}CAT", "the-cat the\u{2010}cat THE\u{2011}CAT"),
    ("wk w\u{ad}k", "well\u{2011}known well\u{2011}known"),
  )
  var typed = new_app(entries: """
    teh-cat -> the\u{2011}cat, always
    teh-big-cat\u{2011}dog -> the-big-cat-dog, always
    we-ll-known -> well-known, always
    wk -> well\u{2011}known, always
    """)
  var chosen = App.new(text, typed.speller)
  chosen.apply(:offer_corrections)
  chosen.apply_to_menu(:choose_everywhere)
  type_in(edit typed, "{text} ")
  expect chosen.letter.text == corrected and typed.letter.text == "{corrected} "
}

test "a word isn't finished by any kind of hyphen, and + adds it with plain ones" {
  var app = new_app()
  (hyphen, added) =
    each(("\u{ad}", "zorbquux"), ("\u{2010}", "zorb-quux"), ("\u{2011}", "zorb-quux"))
  type_in(edit app, "zorb{hyphen}")
  expect unknown_words(app) == []
  type_in(edit app, "quux {added} ")
  type_in(edit app, "^")
  app.apply(:offer_corrections)
  app.apply_to_menu(:add_word)
  expect unknown_words(app) == [] and personal_text.format(app.speller.personal) == "{added}\n"
}

test "the same words are underlined beside a no-break space as beside a space" {
  speller = new_speller(sample_words, "Tehran")
  for first in typeset_words {
    for second in typeset_words {
      expect unknown_words(App.new("{first}\u{a0}{second}", speller))
        == unknown_words(App.new("{first} {second}", speller))
    }
  }
}

test "a no-break space ends no step, and doesn't make two words a pair" {
  var desk = Desk.new(entries: "thec at -> the cat, always")
  expect desk.after("dear\u{a0}sir {undo}") == "|"
  expect desk.after("thec\u{a0}at ") == "thec\u{a0}at |" and underlined(desk.press("")) == ["thec"]
  expect offers(edit desk.app) == ["the", "them", "then", "they"]
}

test "other spaces and hyphens are punctuation" {
  var desk = Desk.new("teh\u{202f}5 teh\u{ff0d}cat teh")
  expect desk.app.underlined(Span { start: 0, end: desk.app.letter.text.size })
    == [Span { start: 8, end: 11 }, Span { start: 18, end: 21 }]
  expect desk.after("\t{everywhere}") == "teh\u{202f}5 the\u{ff0d}cat the|"
  expect desk.bottom_line() == "Corrected \"teh\" in 2 places."
}
