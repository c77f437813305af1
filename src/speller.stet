// Decides which words are accepted.
import ./endings { Ending }
import ./hyphens
import ./letter_words
import ./personal { Personal }
import ./slips
import ./typography
import ./word_list { WordList }

// The editor's state is copied for each key, and what's Frozen is shared between the copies.
pub type Speller {
  listed: Frozen<WordList>,
  has_full_list: Bool,
  pub readonly personal: Frozen<Personal> = Frozen.of(Personal {}),
  // The words of `personal`, ready to be looked up.
  added: Frozen<WordList> = Frozen.of(WordList.new()),
}

pub fn Speller.new(take listed: WordList) -> Speller {
  Speller { has_full_list: listed.is_full(), listed: Frozen.of(listed) }
}

pub fn Speller.edit_personal(edit self, change: nonblocking fn(edit Personal)) {
  @personal.edit_value(change)
  entries = @personal.words.keys()
  plain = entries.filter(entry => not slips.has_punctuation(entry))
  @added = Frozen.of(WordList.parse(plain.join("\n")))

  // The others count whole, and as the words that they'd be in a letter. So "Anna,Brno" brings both
  // names, but "ti,e" doesn't bring "ti". None is added until all are read, so order doesn't
  // matter.
  var others = List<Text>()
  for entry in entries.filter(entry => slips.has_punctuation(entry)) {
    others.push(entry)
    for word in letter_words.all(self, entry) { others.push(word.of(entry)) }
  }

  @added.edit_value((edit added) => {
    for word in others { added.add(word) }
  })
}

// A word with hyphens is accepted if it's known as a whole, or if all of its parts are.
pub fn Speller.accepts(self, word: Str) -> Bool {
  plain = hyphens.plain(word)
  @knows(plain) or (plain.has('-') and plain.split('-').all(part => @knows(part)))
}

// A phrase is one word, or several with single spaces between them.
pub fn Speller.accepts_phrase(self, phrase: Str) -> Bool {
  phrase.split(' ').all(word => @accepts(word))
}

// Gives each word plain hyphens, and the capitals that it needs to be accepted. Returns none if
// that isn't enough.
pub fn Speller.spell_phrase(self, phrase: Str) -> Text? {
  var spelled = List<Text>()
  for word in hyphens.plain(phrase).split(' ') {
    spelled.push(try (@spell(word) else @spell_parts(word)))
  }

  spelled.join(" ")
}

fn Speller.spell_parts(self, word: Str) -> Text? {
  if not word.has('-') { return none }

  var spelled = List<Text>()
  for part in word.split('-') { spelled.push(try @spell(part)) }
  spelled.join("-")
}

// Of "Nasa" and "NASA", this chooses the one with fewer capitals, which sorts last.
fn Speller.spell(self, word: Str) -> Text? {
  spellings = @spellings(typography.key_of(word))
  if spellings.any(spelling => typography.is_written_as(word, spelling)) {
    word
  } else {
    spellings.max()
  }
}

// Whether a word is there as it stands, and not by the rules for endings.
pub fn Speller.is_listed(self, key: Str) -> Bool { not @listed_spellings(key).is_empty() }

// Returns every letter that an accepted word can have.
pub fn Speller.letters(self) -> List<Char> {
  @listed.letters.union(@added.letters).union(endings.added_letters).keys()
}

pub fn Speller.longest_word_bytes(self) -> Int {
  max(@listed.longest_word_bytes, @added.longest_word_bytes) + endings.max_added_bytes
}

fn Speller.knows(self, word: Str) -> Bool {
  @spellings(typography.key_of(word)).any(spelling => typography.is_written_as(word, spelling))
}

// Returns the accepted spellings that have this key, which are listed or made with an ending.
fn Speller.spellings(self, key: Str) -> List<Text> {
  var found = @listed_spellings(key)
  for ending in Ending.all {
    for stem_key in endings.possible_stems(key, ending) {
      for stem in @stems_for(ending, stem_key) {
        found.append(@joined(stem, ending).filter(form => typography.key_of(form) == key))
      }
    }
  }

  found
}

// Returns the spellings with this key that the ending may be joined to.
fn Speller.stems_for(self, ending: Ending, key: Str) -> List<Text> {
  // A full list has the forms that are right, so the rules would only add wrong ones.
  if @has_full_list and not ending.suffix.has('\'') { return @added.spellings(key) }

  // A possessive can follow another ending, as in "writer's", but not a plural.
  may_be_second = ending is :apostrophe_s and not key.has('\'') and not key.ends_with("s")
  if may_be_second { @spellings(key) } else { @listed_spellings(key) }
}

// Where the rules allow two spellings and the list has one of them, the other is a mistake.
fn Speller.joined(self, stem: Str, ending: Ending) -> List<Text> {
  forms = endings.join(stem, ending)
  listed = forms.filter(form => @listed_spellings(typography.key_of(form)).has(form))
  if listed.is_empty() { forms } else { listed }
}

fn Speller.listed_spellings(self, key: Str) -> List<Text> {
  copy @listed.spellings(key) + @added.spellings(key)
}
