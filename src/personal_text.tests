import ./words

test "a file that was written by hand is read, and written back in order" {
  by_hand =
    "\u{feff}Teh->the , always\r\n\r\n  Zoë\n# friends\nann\nth  ecat -> the cat, never, accepted 4"
  expect format(parse(by_hand)) == """
    # friends
    ann
    Zoë
    teh -> the, accepted 0, always
    th ecat -> the cat, accepted 4, never

    """
}

test "a line that isn't understood is refused by its number" {
  line = each("two words", "teh ->", "-> the", "a -> b, often", "a -> b, accepted -1", "a -> b,")
  expect parse("# fine\n{line}") fails BadLine { number: 2 }
}

test "whatever is learned from a letter reads back the same" (letter: Text, history: History) {
  var dictionary = parse(introduction)
  for span in words.all_words(letter) {
    word = span.of(letter)
    dictionary.put_exactly(:word(word))
    dictionary.put_exactly(
      :correction(Correction { typo: typography.key_of(word), fix: "a {word}" }, history)
    )
  }

  expect parse(format(dictionary)) == dictionary
}

table Token  | text: Str {
  word       | "Teh"
  wide       | "É’"
  space      | " "
  arrow      | "->"
  dash       | "-"
  angle      | ">"
  comma      | ","
  hash       | "#"
  byte_order | "\u{feff}"
  soft       | "\u{ad}"
  hyphen     | "\u{2011}"
  count      | ", accepted 2"
  always     | ", always"
}

// Otherwise one odd entry could leave a file that the program refuses the next time it starts.
test "any entry that can be typed reads back the same" (lines: List<List<Token>>) {
  for tokens in lines {
    var dictionary = Personal {}
    dictionary.put_exactly(parse_entry(tokens.map(token => token.text).join("")) else continue)
    expect parse(format(dictionary)) == dictionary
  }
}

test "a mistake that would read as something else with plain hyphens still reads back the same" {
  typo = each("\u{ad}", "\u{ad}#a", "a \u{ad} b", "a\u{2011}>b", "a-\u{ad}>b")
  line = "{typo} -> the, accepted 2\n"
  expect format(parse(line)) == line
}

test "a byte-order mark isn't part of an entry" {
  expect parse_entry("\u{feff}É’") == :word("É’") and parse_entry("\u{feff}") is none
}

test "a second line for a correction doesn't wipe its count or its mode" {
  text =
    each("teh -> the, never\nteh -> the, accepted 5", "teh -> the, accepted 5\nteh -> the, never")
  expect format(parse(text)) == "teh -> the, accepted 5, never\n"
}

test "no line of a file is overruled by where it stands" (histories: List<History>) {
  teh = Correction { typo: "teh", fix: "the" }
  lines = histories.map(history => format_entry(:correction(teh, history)))
  parsed = parse(lines.join("\n"))
  expect parsed == parse(lines.reversed().join("\n"))
  expect parsed.times_accepted(teh) == (histories.map(history => history.accepted).max() else 0)

  is_forbidden = histories.any(history => history.mode is :never_automatic)
  is_ordered = histories.any(history => history.mode is :always)
  expect (parsed.mode_of(teh) is :never_automatic) == is_forbidden
  expect (parsed.mode_of(teh) is :always) == (is_ordered and not is_forbidden)
}
