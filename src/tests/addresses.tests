// Rule 3: addresses and words with digits are left alone. punctuation_slips.tests and typeset.tests
// also try them beside a slip, a soft hyphen and a no-break space.
import /src/words { chars_in, checked }
import ./helpers/apps { after_typing, new_app, taught_app, type_in, unknown_words }
import ./helpers/desk { Desk, underlined }
import ./helpers/key_codes { down, pasted }
import ./helpers/samples { few_words }

test "addresses and words with digits are left alone" {
  run = each(
    "https://exmple.com/teh?q=adn",
    "(WWW.exmple.org),",
    "exmple.co.uk/teh",
    "<ann@exmple>",
    "ftp://hst",
    "www.",
    "(https:",
    "localhost:8080/teh",
    "covid-19",
    "2nd",
    "mp3's",
    "teh٣",
  )
  expect checked("see {run} now") == ["see", "now"]
}

test "a word with a raised or lowered digit is left alone" { expect checked("CO₂ km² i²") == [] }

test "every kind of digit keeps a word from being checked" {
  for digit in chars_in(each("Nd", "No")) {
    expect checked("see teh{digit} {digit}teh now") == ["see", "now"]
  }
}

test "nothing that's left alone is underlined, or taken into a correction of its neighbors" {
  run = each(
    "ecat.com/th",
    "ecat@th",
    "ecat-2-th",
    "ecat://th",
    "ecat٣th",
    "ecaté.éth",
    "www.",
    "http:th",
  )
  var desk = Desk.new("th {run} ecat", list: few_words)
  expect underlined(desk.press("")) == ["th", "ecat"]
  desk.press("\t" + each("", "\t") + down.repeat(each(0..4)) + "\r")
  expect desk.app.letter.text.contains(" {run} ") and desk.app.letter.text != "th {run} ecat"
}

test "an address, a word with digits or a paste is never corrected" {
  text = each("teh.com ", "www.teh ", "http://a/teh ", "a@teh ", "teh2 ", "2-teh ", "teh-2 ")
  expect after_typing(text) == text

  var app = taught_app()
  app.apply(:paste("teh "))
  expect app.letter.text == "teh "
}

test "addresses, digits and two real words aren't corrected, whatever their punctuation" {
  var app = new_app(entries: "ti,e -> time, always\nyes,no -> yes, always")
  type_in(edit app, "ti,e2 www.example.com/ti,e yes,no ")
  expect app.letter.text == "ti,e2 www.example.com/ti,e yes,no " and unknown_words(app) == []
}

test "a no-break space ends a word with digits, and other hyphens don't make a word unknown" {
  var desk = Desk.new()
  expect underlined(desk.press(pasted("let\u{ad}ter well\u{2011}known teh\u{a0}5"))) == ["teh"]
}

test "a space corrects the word whose punctuation it follows, even across a no-break space" {
  expect after_typing("5\u{a0}teh teh\u{a0}! ") == "5\u{a0}the the\u{a0}! "
  text = "teh\u{a0}" + each("", "5 ", "a.com ", "www. ", "cat ")
  expect after_typing(text) == text
}
