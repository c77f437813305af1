// A set of words that can be looked up whatever their capitals.
import ./typography
import ./words

// A list with this many plurals is taken to have its own endings.
const plurals_in_full_list = 10_000

pub type WordList {
  // The spellings for each key, such as "polish" and "Polish".
  by_key: Map<Text, List<Text>> = Map(),
  // Every character of a key.
  pub readonly letters: Set<Char> = Set(),
  pub readonly longest_word_bytes: Size = 0,
}

pub fn WordList.new() -> WordList { WordList {} }

// Words are found as they are in a letter, so line endings and a dot after "etc." don't matter.
pub fn WordList.parse(text: Str) -> WordList {
  var list = WordList.new()
  for word in words.all_words(text) { list.add(word.of(text)) }
  list
}

pub fn WordList.add(edit self, word: Str) {
  key = typography.key_of(word)
  for letter in key.chars { @letters.add(letter) }
  @longest_word_bytes = max(@longest_word_bytes, key.size)
  @by_key.get_or_insert(key, []).push_unique(typography.normalized(word))
}

pub fn WordList.is_empty(self) -> Bool { @by_key.is_empty() }

// A plural is any word that's another of the list's words plus "s".
pub fn WordList.is_full(self) -> Bool {
  var plurals = 0
  for key, spellings in @by_key {
    stems = @spellings(key.strip_suffix("s") else continue)
    plurals += stems.count(stem => spellings.has("{stem}s"))
  }

  plurals >= plurals_in_full_list
}

pub fn WordList.spellings(self, key: Str) -> [Text] {
  if @by_key.get(key) is some(spellings) { spellings } else { [] }
}

test "a list may have any line endings, and the same word in several ways" {
  list = WordList.parse("\u{feff}polish\r\nPolish\r\n\r\n  etc.\npolish")
  expect list.spellings("polish") == ["polish", "Polish"]
  expect list.spellings("etc") == ["etc"] and list.spellings("other").is_empty()
}
