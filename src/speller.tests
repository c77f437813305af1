fn speller_of(listed: Str) -> Speller { Speller.new(WordList.parse(listed)) }

test "a name needs its capital, and other words may have one" {
  speller = speller_of("the London don't")
  expect ["the", "The", "THE", "London", "LONDON", "don’t"].all(word => speller.accepts(word))
  expect not speller.accepts(each("london", "THe", "teh", "dont", ""))
}

test "a word with hyphens is accepted whole or by its parts" {
  speller = speller_of("well known vis-a-vis")
  expect speller.accepts("Well-Known") and speller.accepts("vis-a-vis")
  expect not speller.accepts(each("well-knwon", "vis", "well-"))
}
