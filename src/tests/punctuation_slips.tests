// A slip onto a punctuation key, as in "don;t", is one mistake.
import server/scenarios { becomes_true, read_file, write_file }
import /src/personal_text
import ./helpers/apps { new_app, offers, type_in, unknown_words }
import ./helpers/desk { Desk, underlined }
import ./helpers/key_codes { backspace, save }
import ./helpers/machine { finish, on_machine, press, start_editor }
import ./helpers/samples { sample_words }

const meant_and_struck = [
  ('l', ";"),
  ('p', ";"),
  ('\'', ";"),
  ('m', ","),
  ('k', ","),
  ('l', ","),
  ('p', "["),
  ('\'', "["),
]

// Returns each sample word that has `key` between two letters, and the word with `struck` there.
fn slips_onto(key: Char, struck: Str) -> List<(Text, Text)> {
  var found = List<(Text, Text)>()
  for word in sample_words.words() {
    for at in 1..word.size - 1 {
      if Char(word[at]) == key { found.push((word, "{word[..at]}{struck}{word[at + 1..]}")) }
    }
  }

  found
}

test "a slip onto punctuation is underlined whole, and the word that was meant comes first" {
  var desk = Desk.new(entries: "don\nt")
  expect underlined(desk.press("don;t i;m ti,e ho[e yes,no yes,don;t "))
    == ["don;t", "i;m", "ti,e", "ho[e", "don;t"]
  desk.press("\t1".repeat(5))
  expect desk.app.letter.text == "don't I'm time hope yes,no yes,don't "
}

test "every slip onto punctuation is one unknown word, unless it's in an address or beside a digit" {
  (key, struck) = each(meant_and_struck)
  typed = slips_onto(key, struck).flat_map(((_, slip)) => [copy slip, slip.upper_ascii()])
  var app = new_app()
  for slip in typed {
    app.apply(:paste("({slip}), {slip}2 2{struck}{slip} a.com/{slip} {slip}@a\n"))
  }

  expect not typed.is_empty() and unknown_words(app) == typed
}

test "only one punctuation key with a fitting neighbor joins two words, and the left pair wins" {
  (typed, expected) = each(
    ("ti,,e ti;e ti:e ti, e", "ti e ti e ti e ti e"),
    ("so,e,se", "so,e se"),
    ("no,e,se", "e,se"),
    ("ti,e,ti,e", "ti,e ti,e"),
    ("tI,e eng,ish ho[ing well-,nown long-ti,e’s", "tI,e eng,ish ho[ing nown long-ti,e’s"),
  )
  var app = new_app()
  type_in(edit app, "{typed} ")
  expect unknown_words(app).join(" ") == expected
}

test "the neighbors' words come before likelier guesses, but after what has been accepted" {
  var app = new_app(entries: "Tike\ntie\ntile\nx,y -> xy, accepted 9")
  type_in(edit app, "ti,e")
  expect offers(edit app).first_items(4) == ["tile", "time", "Tike", "tie"]
  app.apply_to_menu(:choose(3))
  type_in(edit app, " TI,E")
  expect offers(edit app).first_items(4) == ["TIE", "TIKE", "TILE", "TIME"]
  type_in(edit app, " {"long-".repeat(50)}ho[e")
  expect offers(edit app) == ["{"long-".repeat(50)}hope"]
}

test "every kind of slip onto punctuation is offered back, learned, put back and added" {
  (key, struck) = each(meant_and_struck)
  (meant, slip) = slips_onto(key, struck).min_by(((word, _)) => word.size) else panic("there's one")
  var app = new_app()
  for _ in 0..3 {
    type_in(edit app, "{slip} ")
    expect offers(edit app).first() == meant
    app.apply_to_menu(:choose(0))
  }

  type_in(edit app, "{slip} {slip} << ")
  expect app.letter.text == "{meant} ".repeat(4) + "{slip} "
  app.apply(:offer_corrections)
  app.apply_to_menu(:add_word)

  // Adding it doesn't add its halves, in this run or the next.
  var before = new_app(), after = new_app(entries: personal_text.format(app.speller.personal))
  type_in(edit before, "{slip.replace(struck, " ")} ")
  type_in(edit after, "{slip} {slip.replace(struck, " ")} ")
  expect unknown_words(app) == [] and unknown_words(after) == unknown_words(before)
  expect after.letter.text.starts_with(slip)
}

test "a slip onto punctuation is learned in one run, and corrected and put back in the next"
    with scenarios {
  on_machine(() => {
    write_file("words", sample_words)
    finish(start_editor("one"), "ti,e\t\r ".repeat(3))
    expect read_file("mine") is some(text) and text.ends_with("\nti,e -> time, accepted 3\n")

    editor = start_editor("two")
    press(editor, "Ti,e ", "Time")
    press(editor, backspace + save, "Tab fixes")
    expect becomes_true(1s, () => read_file("two") == "Ti,e ")
    finish(editor, "{backspace} ")
    expect read_file("two") == "Ti,e "
  })
}

test "a slip onto punctuation that was put back is left alone, however much is typed again" {
  var app = new_app(entries: "ti,e -> time, always\nso,e ti,e -> some time, always")
  text = each("", "yes,") + each("ti,e ", "so,e ti,e ")
  erased = each(1..=text.size)
  type_in(edit app, "{text}<{"<".repeat(erased)}{text.last_bytes(erased)}ti,e ")
  expect app.letter.text == "{text}time "
}

test "half of a slip onto punctuation isn't corrected, alone or with its neighbor" {
  var app = new_app(entries: "t -> it, always\nt he -> the, always")
  type_in(edit app, "don;t he don;t ime ")
  expect app.letter.text == "don;t he don;t ime "
  app.apply(:offer_corrections)
  expect app.menu is some(open) and open.choices.all(choice => choice.span == open.word)
}

test "an added word with punctuation is never guessed, and an entry of two words still brings both" {
  var app = new_app(entries: "ti,e\nAnna,Brno")
  type_in(edit app, "Anna Brno tie ")
  expect unknown_words(app) == ["tie"] and not offers(edit app).any(offer => offer.has(','))
}
