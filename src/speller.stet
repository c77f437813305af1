// Decides which words are accepted.
import ./capitals
import ./endings { Ending }
import ./word_list { WordList }

pub type Speller {
  // The editor's state is copied for each key, and a Frozen is shared between the copies.
  listed: Frozen<WordList>,
}

pub fn Speller.new(take listed: WordList) -> Speller { Speller { listed: Frozen.of(listed) } }

// A word with hyphens is accepted if it's known as a whole, or if all of its parts are.
pub fn Speller.accepts(self, word: Str) -> Bool {
  @knows(word) or (word.has('-') and word.split('-').all(part => @knows(part)))
}

fn Speller.knows(self, word: Str) -> Bool {
  @spellings(capitals.key_of(word)).any(spelling => capitals.is_written_as(word, spelling))
}

// Returns the accepted spellings that have this key, which are listed or made with an ending.
fn Speller.spellings(self, key: Str) -> List<Text> {
  var found = @listed_spellings(key)
  for ending in Ending.all {
    for stem_key in endings.possible_stems(key, ending) {
      // Any accepted word can be a possessive, as in "writer's".
      is_possessive = ending is :apostrophe_s and not stem_key.has('\'')
      stems = if is_possessive { @spellings(stem_key) } else { @listed_spellings(stem_key) }
      for stem in stems {
        found.append(@joined(stem, ending).filter(form => capitals.key_of(form) == key))
      }
    }
  }

  found
}

// Where the rules allow two spellings and the list has one of them, the other is a mistake.
fn Speller.joined(self, stem: Str, ending: Ending) -> List<Text> {
  forms = endings.join(stem, ending)
  listed = forms.filter(form => @listed_spellings(capitals.key_of(form)).has(form))
  if listed.is_empty() { forms } else { listed }
}

fn Speller.listed_spellings(self, key: Str) -> List<Text> { @listed.spellings(key) }
