// The corrections for an unknown word, and their order.
import ./address_rule { spares_addresses }
import ./endings
import ./hyphens
import ./letter { Span }
import ./letter_words
import ./personal { Correction, Personal }
import ./slips
import ./speller { Speller }
import ./typography

// A guess that costs more than this, with the rarity of its words, isn't worth showing.
const max_cost = 85

// What a guess's cost falls by for each time that the same slip was corrected, in any word.
const habit_step = 5
const max_habit_steps = 3

// The cost of a neighbor in place of a punctuation key. No rarity or habit comes near outweighing
// it.
const punctuation_cost = -1000

// An offer to put `text` in place of `span`. `correction` is what accepting it would teach.
// `plain_text` has plain hyphens, so that their kind doesn't change its alphabetical place.
pub data Suggestion { span: Span, text: Text, plain_text: Text, correction: Correction, cost: Int }

// Returns the corrections for a word of the letter, the best first.
pub fn suggest(speller: Speller, letter: Str, word: Span) -> List<Suggestion> {
  claim every suggestion in result { speller.accepts_phrase(suggestion.text) }
  claim if spares_addresses(letter.bytes, word) {
    every suggestion in result { spares_addresses(letter.bytes, suggestion.span) }
  }

  claim every later in 0..result.size {
    every earlier in 0..later {
      speller.personal.times_accepted(result[earlier].correction)
        >= speller.personal.times_accepted(result[later].correction)
    }
  }

  claim is_ranked(speller.personal, result)

  // A correction that was taught for this mistake is offered, if it can be made of accepted words.
  claim every taught in remembered(speller, letter, word) {
    if speller.accepts_phrase(taught.text) returns true {
      has_offer(speller.personal, result, taught)
    }
  }

  var found = candidates(speller, letter, word)
  spec for_word = found
  for pair in letter_words.pairs_with(speller, letter, word) {
    invariant every offer in for_word { found.has(offer) }

    found.append(candidates(speller, letter, pair))
  }

  accepted = found.filter(suggestion => speller.accepts_phrase(suggestion.text))
  prove every offer in for_word {
    if speller.accepts_phrase(offer.text) returns true { accepted.has(offer) }
  }

  spec unsorted = accepted
  ranked = accepted.sorted_by(suggestion => rank(speller.personal, suggestion))
  prove every offer in unsorted { ranked.has(offer) }
  ranked
}

// The lowest comes first, and each field settles the ties of those above it. No two suggestions tie
// in all of them, so their order never depends on how the words were stored or found.
data Rank {
  minus_times_accepted: Int,
  cost: Int,
  plain_text: Text,
  text: Text,
  fix: Text,
  start: Size,
  end: Size,
  typo: Text,
}

Rank is Ordered

fn rank(personal: Personal, offer: Suggestion) -> Rank {
  Rank {
    minus_times_accepted: -Int(personal.times_accepted(offer.correction)),
    cost: offer.cost,
    plain_text: offer.plain_text,
    text: offer.text,
    fix: offer.correction.fix,
    start: offer.span.start,
    end: offer.span.end,
    typo: offer.correction.typo,
  }
}

pub spec fn is_ranked(personal: Personal, offers: [Suggestion]) -> Bool {
  every later in 0..offers.size {
    every earlier in 0..later {
      not (rank(personal, offers[later]) < rank(personal, offers[earlier]))
    }
  }
}

// Equal dictionaries put the same suggestions in one order, however either was stored or found.
pub proof fn same_history_gives_same_order(
  mine: Personal,
  yours: Personal,
  my_offers: [Suggestion],
  your_offers: [Suggestion],
) {
  require mine.corrections == yours.corrections, is_permutation(my_offers, your_offers)
  require is_ranked(mine, my_offers), is_ranked(yours, your_offers)
  claim my_offers == your_offers

  permutation_sorted(my_offers, your_offers, (a, b) => rank(mine, a) < rank(mine, b))
}

// Whether the same change is among the offers, and credited with at least as many acceptances.
spec fn has_offer(personal: Personal, offers: [Suggestion], wanted: Suggestion) -> Bool {
  any offer in offers {
    offer.span == wanted.span
      and offer.text == wanted.text
      and personal.times_accepted(offer.correction) >= personal.times_accepted(wanted.correction)
  }
}

// Has each text once, although it may be both remembered and guessed.
fn candidates(speller: Speller, letter: Str, span: Span) -> List<Suggestion> {
  claim every offer in result { offer.span == span }
  claim every taught in remembered(speller, letter, span) {
    has_offer(speller.personal, result, taught)
  }

  offers = remembered(speller, letter, span) + guessed(speller, letter, span)
  var best = Map<Text, Suggestion>()
  for at, offer in offers {
    invariant every text, leader in best { leader.text == text and leader.span == span }
    invariant every done in offers[..at] {
      best.get(done.text) is some(leader)
        and speller.personal.times_accepted(leader.correction)
          >= speller.personal.times_accepted(done.correction)
    }

    edit leader = best.get_or_insert(offer.text, offer)
    if rank(speller.personal, offer) < rank(speller.personal, leader) { leader = offer }
  }

  best.values()
}

fn remembered(speller: Speller, letter: Str, span: Span) -> List<Suggestion> {
  claim every offer in result { offer.span == span }
  claim every correction, _ in speller.personal.corrections {
    if correction.typo == typography.key_of(span.of(letter))
        and recalled(speller, letter, span, correction) returns some(taught) {
      result.has(taught)
    }
  }

  speller.personal.corrections_of(typography.key_of(span.of(letter)))
    .filter_map(correction => recalled(speller, letter, span, correction))
}

// Fits a correction from the dictionary to the text. It goes ahead of every guess.
pub fn recalled(speller: Speller, letter: Str, span: Span, correction: Correction) -> Suggestion? {
  claim if result is some(offer) {
    offer.span == span
      and offer.correction == correction
      and typography.key_of(offer.text) == typography.key_of(correction.fix)
  }

  spelled = try speller.spell_phrase(correction.fix)
  offer = fitted(speller, letter, span, correction, spelled, cost: Int.min_value())

  // Capitals can change a word, as when a dotless ı becomes an I.
  if typography.key_of(offer.text) != typography.key_of(correction.fix) { return none }
  if offer.text == span.of(letter) { none } else { offer }
}

fn guessed(speller: Speller, letter: Str, span: Span) -> List<Suggestion> {
  claim every offer in result { offer.span == span }

  typed = span.of(letter)
  typo = typography.key_of(typed)
  habits = habits_of(speller.personal)
  var found = List<Suggestion>()
  for guess, slips_cost in guesses_for(speller, typed) {
    // An added word such as "ti,e" may read as two in the letter, and can't be a fix in the
    // dictionary's file, where a comma ends one.
    if slips.has_punctuation(guess) { continue }

    fix = speller.spell_phrase(guess) else continue
    cost = slips_cost + rarity(speller, fix, typed)
    if cost > max_cost { continue }

    correction = Correction { typo, fix }
    discount = habit_step * min(habits.get(difference(correction)) else 0, max_habit_steps)
    found.push(fitted(speller, letter, span, correction, fix, cost - discount))
  }

  found
}

fn guesses_for(speller: Speller, typed: Str) -> Map<Text, Int> {
  typo = typography.key_of(typed)

  // Two spaces make three words, so it's no use trying every slip on anything longer than those.
  var guesses = if hyphens.plain(typed).size > 3 * speller.longest_word_bytes() {
    Map<Text, Int>()
  } else if typo.has(' ') {
    slips.space_guesses(typo)
  } else {
    slips.guesses(typo, speller.letters())
  }

  if not typo.has(' ') {
    for guess in slips.punctuation_guesses(typo) { guesses[guess] = punctuation_cost }
  }

  guesses
}

// Gives a correction the capitals, apostrophes and hyphens of the text that it replaces. `spelled`
// is its fix as `Speller.spell_phrase` gives it.
fn fitted(
  speller: Speller,
  letter: Str,
  span: Span,
  correction: Correction,
  spelled: Str,
  cost: Int,
) -> Suggestion {
  typed = span.of(letter)
  plain_text = styled(speller, hyphens.plain(typed), spelled)

  // The dictionary's kind of hyphen is only for a word that had none of its own.
  text = hyphens.in_style_of(typed, hyphens.in_style_of(correction.fix, plain_text))
  Suggestion { span, text, plain_text, correction, cost }
}

// A word that's only listed whole, such as "e-mail", can't have a capital for each part.
fn styled(speller: Speller, typed: Str, fix: Str) -> Text {
  if typography.in_style_of_each_part(typed, fix) is some(text) and speller.accepts_phrase(text) {
    text
  } else {
    typography.in_style_of(typed, fix)
  }
}

// Counts how often each slip has been corrected, such as "ei" for "ie".
fn habits_of(personal: Personal) -> Map<(Text, Text), Int> {
  var habits = Map<(Text, Text), Int>()
  for correction, history in personal.corrections {
    habits.get_or_insert(difference(correction), 0) += history.accepted
  }

  habits
}

// Returns what was typed and what was meant, without the start and the end that they share.
fn difference(correction: Correction) -> (Text, Text) {
  meant = typography.key_of(correction.fix)
  start = correction.typo.common_prefix(meant).size
  shared_end = correction.typo[start..].common_suffix(meant[start..])
  (correction.typo[start..].trim_suffix(shared_end), meant[start..].trim_suffix(shared_end))
}

// A word list doesn't say which words are common, so this goes by what kind of word each one is.
fn rarity(speller: Speller, phrase: Str, typed: Str) -> Int {
  var total = 0
  for word in phrase.words() {
    key = typography.key_of(word)
    if endings.is_small_word(key) { continue }

    total += if speller.is_listed(key) { 5 } else { 20 }
    if word.size <= 2 {
      total += if word.size == 1 { 50 } else { 15 }
    }

    if typography.has_capitals(word) and not typography.has_capitals(typed) { total += 15 }
  }

  total
}
