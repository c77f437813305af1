// Which words are underlined. src/speller.tests has which ones are accepted.
import ./helpers/apps { new_app, offers, unknown_words }
import ./helpers/desk { Desk, underlined }
import ./helpers/key_codes { left }
import ./helpers/samples { few_words, plural_pairs }

test "an unknown word is underlined once it's finished" {
  var desk = Desk.new(list: few_words)
  expect underlined(desk.press("Teh")) == []
  expect underlined(desk.press(" cat don'")) == ["Teh"]
  expect underlined(desk.press("t sta,")) == ["Teh", "sta"]
  expect underlined(desk.press(" www.exmple.com b2b adn")) == ["Teh", "sta"]
  expect underlined(desk.press(left)) == ["Teh", "sta", "adn"]
}

test "a word that's broken over two rows is underlined on both" {
  var desk = Desk.new("x".repeat(60), list: few_words)
  expect underlined(desk.press("")) == ["x".repeat(58), "xx"]
}

test "with a full list, only the dictionary's words take endings without apostrophes" {
  (pairs, unknown) = each((10_000, "writting cats truely"), (9_999, "truely"))
  list = plural_pairs(pairs) + "writ writing grue truly cat"
  var app = new_app("writting cats cat's writing blogs blogging truely", "blog", list)
  expect unknown_words(app).join(" ") == unknown

  offered = offers(edit app)
  expect offered.has("gruely") == (pairs == 9_999)
  if pairs == 10_000 { expect offered.first() == "truly" }
}
