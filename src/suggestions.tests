import ./endings { Ending }
import ./personal_text
import ./tests/helpers/samples { new_speller }
import ./words

const listed = """
  a and at bat car cat cut dear don't hat I known letter London lot receive sir tea ten the to
  tomorrow walk well
  """

// Returns the letter as each suggestion for its first unknown word would leave it.
fn corrected(speller: Speller, letter: Str) -> List<Text> {
  unknown = words.all_words(letter).filter(word => not speller.accepts(word.of(letter)))
  word = unknown.first() else return []
  suggest(speller, letter, word)
    .map(found => "{letter[..found.span.start]}{found.text}{letter[found.span.end..]}")
}

fn best(letter: Str) -> Text? { corrected(new_speller(listed), letter).first() }

test "likelier slips come first" {
  expect corrected(new_speller(listed), "teh") == ["the", "ten", "tea"]
  expect corrected(new_speller(listed), "vat") == ["bat", "cat", "at", "hat"]
  expect best("recieve") == "receive" and best("tommorow") == "tomorrow"
  expect best("xqzj") is none
}

test "a correction may have an ending, a hyphen or a missing space" {
  expect best("wlaking") == "walking" and best("recieveing") == "receiving"
  expect best("well-knwon") == "well-known"
  expect best("alot") == "a lot" and best("thebcat") == "the cat"
}

test "a missing space is likelier than a letter struck in its place" {
  expect corrected(new_speller("an can we"), "wecan").first_items(2) == ["we can", "we an"]
}

test "a space in the wrong place is mended with the word on either side" {
  expect best("th ecat") == "the cat" and best("Thec at.") == "The cat."
  expect best("(to morrow)") == "(tomorrow)" and best("a lett er") == "a letter"
}

test "a word isn't joined across punctuation or a line, or to an address or a number" {
  for letter in ["to, morrow", "to\nmorrow", "to  morrow", "bit.to morrow", "2to morrow"] {
    expect corrected(new_speller(listed), letter).all(text => text.starts_with(letter.cut('m').0))
  }

  expect corrected(new_speller(listed), "lett er.com").all(text => text.ends_with(" er.com"))
}

test "a correction keeps the capitals and apostrophes that were typed" {
  expect best("Teh") == "The" and best("TEH") == "THE" and best("THe") == "The"
  expect best("DearSir") == "Dear Sir" and best("do’nt") == "don’t"
  expect best("london") == "London" and best("i") == "I" and best("tolondon") == "to London"
}

test "a correction keeps the capitals after a hyphen or a misplaced space" {
  expect best("Well-Knwon") == "Well-Known"
  expect corrected(new_speller(listed), "DearS ir").first_items(2) == ["Dears ir", "Dear Sir"]
  expect corrected(new_speller("us US base"), "US-bsaed").first() == "US-based"
}

test "the correction that's been accepted most comes first" {
  speller = new_speller(listed, "teh -> tea, accepted 2\nteh -> ten, accepted 1")
  expect corrected(speller, "Teh") == ["Tea", "Ten", "The"]
}

test "a slip that keeps being made counts in other words too" {
  expect corrected(new_speller(listed, "vut -> cut, accepted 1"), "vat").first_items(2)
    == ["cat", "bat"]
}

test "a correction written by hand is offered, but only if it's made of accepted words" {
  speller = new_speller(listed, "ds -> dear sir\nds -> dear madam")
  expect corrected(speller, "ds").first() == "dear sir"
  expect not corrected(speller, "ds").has("dear madam")
}

test "a taught correction is offered in any capitals and with either apostrophe" {
  speller = new_speller(listed, "Zoë\ndn't -> don't\nzl -> zoë london\nwk -> Well-known")
  for (typed, expected) in [
    ("Dn’t", "Don’t"),
    ("ZL", "ZOË LONDON"),
    ("zl", "Zoë London"),
    ("WK", "WELL-KNOWN"),
  ] {
    expect corrected(speller, typed).first() == expected
  }
}

test "capitals don't turn a taught correction into another word" {
  speller = new_speller(listed, "sık\nsik\nqq -> sık")
  expect corrected(speller, "qq") == ["sık"] and corrected(speller, "QQ") == []
}

test "an added word is offered, with its endings" {
  expect corrected(new_speller(listed, "Zoë"), "Zoe's") == ["Zoë's", "Zoës"]
}

test "a key that was held down has no corrections" { expect best("a".repeat(100_000)) is none }

test "a key that was held down has no corrections, even if one like it was added" {
  expect corrected(new_speller(listed, "x".repeat(3000)), "x".repeat(3001)).is_empty()
}

// A few letters that touch on the keyboard, so that words are often a slip apart.
fn word_from(picks: [u8]) -> Text {
  Text.from_chars(picks.first_items(6).map(pick => Char("asedAS"[Int(pick) % 6])))
}

test "suggestions are accepted words, in an order that the list's own doesn't change" (
  list: List<List<u8>>,
  typed: List<u8>,
) {
  entries = list.map(picks => word_from(picks))
  speller = new_speller(entries.join("\n"))
  offered = corrected(speller, word_from(typed))
  expect offered == corrected(new_speller(entries.reversed().join("\n")), word_from(typed))
  for text in offered {
    expect words.all_words(text).all(word => speller.accepts(word.of(text)))
    expect offered.count(other => other == text) == 1
  }
}

test "the order depends on what was accepted, and not on when" (picks: List<(u8, u8)>) {
  history = picks.map(((typo, fix)) => Correction {
    typo: ["vat", "vut", "teh"][Int(typo) % 3],
    fix: ["cat", "cut", "hat", "bat"][Int(fix) % 4],
  })

  var forward = new_speller(listed), backward = new_speller(listed)
  for correction in history {
    forward.edit_personal((edit personal) => personal.accept(correction))
  }

  for correction in reverse history {
    backward.edit_personal((edit personal) => personal.accept(correction))
  }

  offered = corrected(forward, "vat")
  expect offered == corrected(backward, "vat")
  expect offered == corrected(new_speller(listed, personal_text.format(forward.personal)), "vat")
  expect offered
    .map(text => -history.count(each => each == Correction { typo: "vat", fix: text }))
    .is_sorted()
}

test "an ending is mended with letters that no listed word has" {
  expect corrected(new_speller("box the"), "boxjng").first() == "boxing"
  expect corrected(new_speller("panic"), "panicjed").first() == "panicked"
  expect corrected(new_speller("fry"), "frjed").first() == "fried"
}

// Between them, these take every ending in every way that it can be joined.
const stems = [
  "box", "stop", "carry", "die", "hope", "panic", "gentle", "go", "café", "Kennedy", "vis-a-vis",
  "I", "you", "do",
]

// The list has only the stem, so no other word can supply a letter or stretch a limit.
fn accepted_forms(stem: Str) -> List<Text> {
  forms = Ending.all.flat_map(ending => endings.join(stem, ending))
  ([copy stem] + forms + forms.map(form => "{form}'s")).filter(
    form => new_speller(stem).accepts(form)
  )
}

type Slip = left_out | added | struck_instead | swapped | doubled | stray_space

fn slipped(word: Str, slip: Slip, at: Size, key: Char) -> Text {
  var chars = word.char_list()
  match slip {
    :left_out => _ = chars.remove(at)
    :added => chars.insert(at + Int(key) % 2, key)
    :struck_instead => chars[at] = key
    :swapped => chars.swap(at, min(at + 1, chars.size - 1))
    :doubled => chars.insert(at, copy chars[at])
    :stray_space => chars.insert(at, ' ')
  }

  Text.from_chars(chars)
}

// Says nothing of a slip that leaves no unknown word, or that moves punctuation out of one.
fn expect_back(speller: Speller, meant: Str, typed: Str) {
  found = words.all_words(typed).map(word => copy word.of(typed))
  if found.is_empty() or found.join(" ") != typed or speller.accepts_phrase(typed) { return }

  // A name that has lost its capital too has had two slips.
  if typography.has_capitals(meant) and not typography.has_capitals(typed) { return }
  expect corrected(speller, typed)
    .map(text => typography.key_of(text))
    .has(typography.key_of(meant))
}

test "an accepted word with one slip in it is offered back" (picks: (u8, u8, u8, u8), slip: Slip) {
  stem = stems[Int(picks.0) % stems.size]
  forms = accepted_forms(stem)
  meant = forms[Int(picks.1) % forms.size]
  typed = slipped(meant, slip, Int(picks.2) % meant.char_count(), Char('a' + picks.3 % 26))
  expect_back(new_speller(stem), meant, typed)
}

test "every letter of every ending can be put right" {
  set_time_limit(120s)
  stem = stems[each(0..stems.size)]
  for meant in accepted_forms(stem) {
    for at in 0..meant.char_count() {
      expect_back(new_speller(stem), meant, slipped(meant, :struck_instead, at, 'z'))
    }
  }
}

test "two words get back their own capitals, wherever two of their keys are swapped" {
  speller = new_speller("dear walk")
  meant = each("dear", "Dear", "DEAR") + each(" ", "-") + each("walk", "Walk", "WALK")
  for at in 0..meant.size - 1 {
    expect corrected(speller, slipped(meant, :swapped, at, 'z')).has(meant)
  }
}

test "a word that's only listed whole gets the capitals that it may have" {
  expect corrected(new_speller("e-mail"), each("E-Mail", "E-Mial")).first() == "E-mail"
}
