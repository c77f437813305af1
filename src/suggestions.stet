// The corrections for an unknown word, and their order.
import ./capitals
import ./endings
import ./letter { Span }
import ./slips
import ./speller { Speller }
import ./words

// A guess that costs more than this, with the rarity of its words, isn't worth showing.
const max_cost = 85

// An offer to put `text` in place of `span`.
pub data Suggestion { span: Span, text: Text, cost: Int }

// Returns the corrections for a word of the letter, the best first.
pub fn suggest(speller: Speller, letter: Str, word: Span) -> List<Suggestion> {
  claim every suggestion in result { speller.accepts_phrase(suggestion.text) }

  var found = candidates(speller, letter, word)
  for pair in words.pairs_with(letter, word) { found.append(candidates(speller, letter, pair)) }
  ranked(found.filter(suggestion => speller.accepts_phrase(suggestion.text)))
}

// Ties go by the text, so the order never depends on how the words were stored or found.
fn ranked(found: [Suggestion]) -> List<Suggestion> {
  found.sorted_by(
    suggestion => (suggestion.cost, suggestion.text[..], suggestion.span.start, suggestion.span.end)
  )
}

fn candidates(speller: Speller, letter: Str, span: Span) -> List<Suggestion> {
  typed = span.of(letter)
  var found = List<Suggestion>()

  // Two spaces make three words, and anything longer than those can't be mended.
  if typed.size > 3 * speller.longest_word_bytes() { return found }

  key = capitals.key_of(typed)
  guesses = if key.has(' ') {
    slips.space_guesses(key)
  } else {
    slips.guesses(key, speller.letters())
  }

  for guess, slips_cost in guesses {
    spelling = speller.spell_phrase(guess) else continue
    text = capitals.in_style_of(typed, spelling)
    cost = slips_cost + rarity(speller, spelling, typed)
    if cost <= max_cost { found.push(Suggestion { span, text, cost }) }
  }

  found
}

// A word list doesn't say which words are common, so this goes by what kind of word each one is.
fn rarity(speller: Speller, phrase: Str, typed: Str) -> Int {
  var total = 0
  for word in phrase.words() {
    key = capitals.key_of(word)
    if endings.is_small_word(key) { continue }

    total += if speller.is_listed(key) { 5 } else { 20 }
    if word.size <= 2 {
      total += if word.size == 1 { 50 } else { 15 }
    }

    if capitals.has_capitals(word) and not capitals.has_capitals(typed) { total += 15 }
  }

  total
}
