// The corrections that are on offer for one word.
import ./address_rule { spares_addresses }
import ./letter { Span }
import ./letter_words
import ./personal { Personal }
import ./speller { Speller }
import ./suggestions { Suggestion }

// Each choice has a digit as its key.
const max_choices = 7

pub type Menu {
  pub readonly word: Span,
  pub readonly choices: List<Suggestion>,
  pub readonly selected: Size = 0,
}

// Whether no choice is above one that has been accepted more often.
pub spec fn Menu.has_favorites_first(self, personal: Personal) -> Bool {
  every later in 0..@choices.size {
    every earlier in 0..later {
      personal.times_accepted(@choices[earlier].correction)
        >= personal.times_accepted(@choices[later].correction)
    }
  }
}

pub fn Menu.new(speller: Speller, letter: Str, word: Span) -> Menu {
  claim result.word == word and result.has_favorites_first(speller.personal)
  claim suggestions.is_ranked(speller.personal, result.choices)

  // Only the worst are left out, and only for lack of room.
  claim result.choices == suggestions.suggest(speller, letter, word).first_items(7)
  claim every choice in result.choices { speller.accepts_phrase(choice.text) }
  claim if spares_addresses(letter.bytes, word) {
    every choice in result.choices { spares_addresses(letter.bytes, choice.span) }
  }

  Menu { word, choices: suggestions.suggest(speller, letter, word).first_items(max_choices) }
}

// What the selected choice would replace, which may take in a second word.
pub fn Menu.selected_span(self) -> Span { @choices.get(@selected)?.span else @word }

// Moves the selection, and goes round at either end.
pub fn Menu.step(edit self, by: Int) {
  if not @choices.is_empty() { @selected = (@selected + by).floor_mod(@choices.size) }
}

// Returns the last unknown word that starts before a position.
pub fn unknown_before(speller: Speller, letter: Str, position: Int) -> Span? {
  claim if result is some(word) { spares_addresses(letter.bytes, word) }

  letter_words.all(speller, letter)
    .last_where(word => word.start < position and not speller.accepts(word.of(letter)))
}

// Returns the first unknown word that starts at or after a position.
pub fn unknown_from(speller: Speller, letter: Str, position: Int) -> Span? {
  claim if result is some(word) { spares_addresses(letter.bytes, word) }

  letter_words.all(speller, letter)
    .first_where(word => word.start >= position and not speller.accepts(word.of(letter)))
}
