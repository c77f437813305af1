import ./words

test "a file that was written by hand is read, and written back in order" {
  by_hand =
    "\u{feff}Teh->the , always\r\n\r\n  Zoë\n# friends\nann\nth  ecat -> the cat, never, accepted 4"
  expect format(parse(by_hand)) == """
    # friends
    ann
    Zoë
    teh -> the, accepted 0, always
    th ecat -> the cat, accepted 4, never

    """
}

test "a line that isn't understood is refused by its number" {
  line = each("two words", "teh ->", "-> the", "a -> b, often", "a -> b, accepted -1", "a -> b,")
  expect parse("# fine\n{line}") fails BadLine { number: 2 }
}

test "whatever is learned from a letter reads back the same" (letter: Text, history: History) {
  var dictionary = parse(introduction)
  for span in words.all_words(letter) {
    word = span.of(letter)
    dictionary.put(:word(word))
    dictionary.put(
      :correction(Correction { typo: capitals.key_of(word), fix: "a {word}" }, history)
    )
  }

  expect parse(format(dictionary)) == dictionary
}
