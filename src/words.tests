pub fn checked(text: Str) -> List<Text> { all_words(text).map(word => copy word.of(text)) }

// Returns every character of a Unicode category.
pub fn chars_in(category: Str) -> List<Char> {
  ranges = unicode.category_ranges(category) else panic("it's the label of a category")
  var found = List<Char>()
  for range in ranges.chunks(2) {
    for code in range[0]..=range[1] { found.push(Char.of(u32(code)) else panic("it's assigned")) }
  }

  found
}

test "punctuation isn't part of a word" {
  expect checked("\"Hello,\" (she)\tsaid...\r\nand/or") == ["Hello", "she", "said", "and", "or"]
  expect checked("well...then—go") == ["well", "then", "go"]
  expect checked("") == [] and checked(" - ' ") == []
}

test "an apostrophe or a hyphen joins letters" {
  expect checked("don't it’s well-known") == ["don't", "it’s", "well-known"]
  expect checked("'dogs' yes--no") == ["dogs", "yes", "no"]
  expect checked("café cafe\u{301}") == ["café", "cafe\u{301}"]
}

test "a span that cuts a run still sees all of it" {
  text = "one exmple.com/teh two"
  expect words_near(text, Span { start: 15, end: 20 }) == [Span { start: 19, end: 22 }]
}

test "the words of any text are in order, and have no digits or blanks" (text: Text) {
  var previous_end = 0
  for word in all_words(text) {
    expect previous_end <= word.start < word.end
    expect not word.of(text).bytes.any(byte => byte.is_digit() or is_blank(byte))
    previous_end = word.end
  }
}

test "an emoji isn't a word, or part of the next one" {
  expect checked("love ❤\u{fe0f} ❤\u{fe0f}thanks") == ["love", "thanks"]
}

test "every kind of accent belongs to the character before it" {
  for accent in chars_in(each("Mn", "Mc")) {
    expect checked("{accent} ❤{accent} ❤{accent}so so{accent}") == ["so", "so{accent}"]
  }
}
