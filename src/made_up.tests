// Made-up words, each of them again with "s".
pub fn plural_pairs(count: Size) -> Text {
  var pairs = ""
  for index in 0..count {
    letters = [index / 676, index / 26 % 26, index % 26].map(at => Char(u8(Int('a') + at)))
    stem = "zq{Text.from_chars(letters)}"
    pairs.add("{stem}\n{stem}s\n")
  }

  pairs
}
