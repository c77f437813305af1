// The words of a letter as they're checked and corrected. They're those that words.stet finds,
// except that a slip onto a punctuation key, as in "don;t", doesn't split one in two.
import ./address_rule { spares_addresses }
import ./addresses
import ./letter { Span }
import ./slips
import ./speller { Speller }
import ./words

// Returns, in order, the words of every run that touches the span.
pub fn near(speller: Speller, text: Str, span: Span) -> List<Span> {
  rejoined(speller, text, words.words_near(text, span))
}

pub fn all(speller: Speller, text: Str) -> List<Span> {
  rejoined(speller, text, words.all_words(text))
}

// Returns the words of the run that touches a position.
pub fn at(speller: Speller, text: Str, position: Size) -> List<Span> {
  rejoined(speller, text, words.words_of(text, words.run_around(text, position)))
}

// Returns the word that a blank at this position follows. Punctuation may come between them, but an
// address or a number may not.
pub fn before_blank(speller: Speller, text: Str, blank: Size) -> Span? {
  word = try at(speller, text, blank).last()
  if addresses.has_any(text[word.end..blank]) { none } else { word }
}

// Where two pairs overlap, the left one is joined.
fn rejoined(speller: Speller, text: Str, pieces: [Span]) -> List<Span> {
  proved require every piece in pieces { spares_addresses(text.bytes, piece) }
  claim every word in result { spares_addresses(text.bytes, word) }
  claim if (every piece in pieces { piece.start < piece.end }) {
    every word in result { word.start < word.end }
  }

  var found = List<Span>(), index = 0
  while index < pieces.size {
    left = pieces[index]
    if pieces.get(index + 1) is some(right)
        and is_one_key_apart(text, left, right)
        and is_slip(speller, text[left.start..right.end]) {
      found.push(Span { start: left.start, end: right.end })
      index += 2
    } else {
      found.push(left)
      index += 1
    }
  }

  found
}

fn is_one_key_apart(text: Str, left: Span, right: Span) -> Bool {
  right.start == words.skip_soft_hyphens(text, words.skip_soft_hyphens(text, left.end) + 1)
}

fn is_slip(speller: Speller, pair: Str) -> Bool {
  slips.punctuation_guesses(pair).any(guess => speller.spell_phrase(guess) is not none)
}

// Returns, in order, every two words that have just one space between them.
pub fn all_pairs(speller: Speller, text: Str) -> List<Span> {
  claim every pair in result { spares_addresses(text.bytes, pair) }

  singles = all(speller, text)
  var pairs = List<Span>()
  for index, word in singles {
    if singles.get(index + 1) is some(next)
        and next.start == word.end + 1
        and text[word.end] == ' ' {
      pairs.push(Span { start: word.start, end: next.end })
    }
  }

  pairs
}

// Returns the word together with the one before it, and with the one after it, wherever there's
// just one space between them.
pub fn pairs_with(speller: Speller, text: Str, word: Span) -> List<Span> {
  claim if spares_addresses(text.bytes, word) {
    every pair in result { spares_addresses(text.bytes, pair) }
  }

  var pairs = List<Span>()
  if pair_ending_with(speller, text, word) is some(pair) { pairs.push(pair) }
  if text.get(word.end) == ' '
      and at(speller, text, word.end + 1).first() is some(next)
      and next.start == word.end + 1 {
    pairs.push(Span { start: word.start, end: next.end })
  }

  pairs
}

pub fn pair_ending_with(speller: Speller, text: Str, word: Span) -> Span? {
  claim if spares_addresses(text.bytes, word) and result is some(pair) {
    spares_addresses(text.bytes, pair) and pair.start < word.start and pair.end == word.end
  }

  if text.get(word.start - 1) != ' ' { return none }

  previous = try at(speller, text, word.start - 1).last()
  if previous.end == word.start - 1 { Span { start: previous.start, end: word.end } } else { none }
}
