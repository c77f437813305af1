// Word lists, and the spellers that tests make from them.
import /src/personal_text
import /src/speller { Speller }
import /src/word_list { WordList }

pub const sample_words: Str = embed "../../../sample/words.txt"

// With so few words, a test can name every choice in a menu.
pub const few_words = "a and cat dear don't sat sir tea ten the"

// `entries` is the dictionary, as it would be in its file.
pub fn new_speller(list: Str, entries: Str = "") -> Speller {
  var speller = Speller.new(WordList.parse(list))
  dictionary = personal_text.parse(entries)
  speller.edit_personal((edit personal) => { personal = dictionary })
  speller
}

// Made-up words, each of them again with "s".
pub fn plural_pairs(count: Size) -> Text {
  var pairs = ""
  for index in 0..count {
    letters = [index / 676, index / 26 % 26, index % 26].map(at => Char(u8(Int('a') + at)))
    stem = "zq{Text.from_chars(letters)}"
    pairs.add("{stem}\n{stem}s\n")
  }

  pairs
}
