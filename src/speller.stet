// Decides which words are accepted.
import ./capitals
import ./word_list { WordList }

pub type Speller {
  // The editor's state is copied for each key, and a Frozen is shared between the copies.
  listed: Frozen<WordList>,
}

pub fn Speller.new(take listed: WordList) -> Speller { Speller { listed: Frozen.of(listed) } }

// A word with hyphens is accepted if it's known as a whole, or if all of its parts are.
pub fn Speller.accepts(self, word: Str) -> Bool {
  @knows(word) or (word.has('-') and word.split('-').all(part => @knows(part)))
}

fn Speller.knows(self, word: Str) -> Bool {
  @spellings(capitals.key_of(word)).any(spelling => capitals.is_written_as(word, spelling))
}

fn Speller.spellings(self, key: Str) -> List<Text> { @listed.spellings(key) }
