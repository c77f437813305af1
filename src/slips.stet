// The slips that fingers make on a QWERTY keyboard, and what a text might have been without them.
import unicode

// A lower cost is a likelier slip.
table Slip         | cost: Int {
  no_apostrophe    | 10
  no_accent        | 10
  swapped          | 20
  stray_space      | 20
  wrong_doubling   | 25  // a letter typed twice, or a double letter typed once
  neighbor_instead | 30
  neighbor_as_well | 30
  missing_letter   | 35
  missing_space    | 35
  wrong_vowel      | 40
  extra_letter     | 45
  letter_for_space | 45  // a key above the space bar
  wrong_letter     | 55
}

const max_cost = 65

// Two slips turn a short word into almost anything, and are slow to try on a long one.
const fewest_letters_for_two = 5
const most_letters_for_two = 20

// No real word is this long, and the memory for its guesses grows with the square of its length.
const most_letters_for_one = 200

// Returns each text that one or two slips could have turned into `typed`, with the least that
// those slips cost. `letters` are the ones that words are made of. `typed` itself costs nothing.
pub fn guesses(typed: Str, letters: [Char]) -> Map<Text, Int> {
  var costs = Map<Text, Int>()
  costs[typed] = 0
  if typed.char_count() > most_letters_for_one { return costs }

  candidates = Candidates.new(letters)
  first_guesses = undo_one(typed, candidates, max_cost)
  for guess in first_guesses { keep_least(edit costs, guess.text, guess.cost) }
  if not fewest_letters_for_two <= typed.char_count() <= most_letters_for_two { return costs }

  for first in first_guesses {
    for second in undo_one(first.text, candidates, max_cost - first.cost) {
      keep_least(edit costs, second.text, first.cost + second.cost)
    }
  }

  costs
}

// The same for two words, where the slip is in the space between them. A slip in only one of the
// words is for `guesses` to find.
pub fn space_guesses(typed: Str) -> Map<Text, Int> {
  var costs = Map<Text, Int>()
  (first, some(second)) = typed.cut(' ') else return costs
  keep_least(edit costs, "{first}{second}", Slip.stray_space.cost)
  for key in neighbors(' ').chars {
    keep_least(edit costs, "{first}{key}{second}", Slip.neighbor_instead.cost)
  }

  var head = first, tail = second
  if head.next_back() is some(early) {
    keep_least(edit costs, "{head} {early}{second}", Slip.swapped.cost)
  }

  if tail.next_char() is some(late) {
    keep_least(edit costs, "{first}{late} {tail}", Slip.swapped.cost)
  }

  costs
}

// The punctuation keys that have neighbors.
const punctuation = ascii_set(";,[")

pub fn has_punctuation(text: Str) -> Bool { text.find_in(punctuation) is not none }

// Returns the text with each neighbor in place of its punctuation key, if it has one.
pub fn punctuation_guesses(typed: Str) -> List<Text> {
  at = typed.find_in(punctuation) else return []
  neighbors(Char(typed[at])).char_list().map(key => "{typed[..at]}{key}{typed[at + 1..]}")
}

fn keep_least(edit costs: Map<Text, Int>, text: Str, cost: Int) {
  edit least = costs.get_or_insert(text, cost)
  least = min(least, cost)
}

// The characters that may have been meant.
type Candidates {
  all: List<Char>,
  // For a character that was typed: itself, its neighbors and its forms with accents.
  related: Map<Char, List<Char>>,
}

// A missing apostrophe is a likely slip next to any character.
const always_likely: List<Char> = ['\'']

fn Candidates.new(letters: [Char]) -> Candidates {
  all = copy letters + ['\'', ' ']
  var related = Map<Char, List<Char>>()
  for meant in all {
    for struck in neighbors(meant).char_list() + [meant, without_accents(meant)] {
      related.get_or_insert(struck, always_likely).push_unique(meant)
    }
  }

  Candidates { all, related }
}

// Includes all that `budget` allows after a character or in its place. Most second slips have a
// small budget, and trying every letter for those would take the square of the alphabet's size.
fn Candidates.near(self, typed: Char?, budget: Int) -> [Char] {
  if budget >= Slip.missing_letter.cost { return @all }
  if typed is some(key) and @related.get(key) is some(related) { related } else { always_likely }
}

type Guess { text: Text, cost: Int }

// Tries every way to put in, take out, change or swap a character that costs no more than `budget`.
fn undo_one(typed: Str, candidates: Candidates, budget: Int) -> List<Guess> {
  var found = List<Guess>()
  for at in 0..=typed.size {
    if not typed.is_boundary(at) { continue }

    before = typed[..at]
    var behind = before, after = typed[at..]
    previous = behind.next_back()
    current = after.next_char()
    for meant in candidates.near(previous, budget) {
      cost = omission(meant, previous).cost
      if cost <= budget {
        found.push(Guess { text: "{before}{meant}{typed[at..]}", cost })
      }
    }

    struck = current else break
    for meant in candidates.near(struck, budget) {
      cost = substitution(meant, struck).cost
      if cost <= budget { found.push(Guess { text: "{before}{meant}{after}", cost }) }
    }

    var rest = after
    next = rest.next_char()
    cost = addition(struck, previous, next).cost
    if cost <= budget { found.push(Guess { text: "{before}{after}", cost }) }
    if next is some(early) and Slip.swapped.cost <= budget {
      found.push(Guess { text: "{before}{early}{struck}{rest}", cost: Slip.swapped.cost })
    }
  }

  found
}

fn omission(meant: Char, previous: Char?) -> Slip {
  if meant == '\'' { return :no_apostrophe }
  if meant == ' ' { return :missing_space }
  if previous == meant { :wrong_doubling } else { :missing_letter }
}

fn substitution(meant: Char, struck: Char) -> Slip {
  if is_accented(meant, struck) { return :no_accent }
  if are_neighbors(meant, struck) {
    return if meant == ' ' { :letter_for_space } else { :neighbor_instead }
  }

  if is_vowel(meant) and is_vowel(struck) { :wrong_vowel } else { :wrong_letter }
}

fn addition(struck: Char, previous: Char?, next: Char?) -> Slip {
  if previous == struck { return :wrong_doubling }

  brushed = [previous, next].any(side => side is some(key) and are_neighbors(key, struck))
  if brushed { :neighbor_as_well } else { :extra_letter }
}

fn is_vowel(letter: Char) -> Bool { letter is 'a' | 'e' | 'i' | 'o' | 'u' }

fn is_accented(letter: Char, plain: Char) -> Bool {
  Int(letter) > 0x7f and without_accents(letter) == plain
}

fn without_accents(letter: Char) -> Char { unicode.nfd("{letter}").char_list()[0] }

fn are_neighbors(first: Char, second: Char) -> Bool {
  Int(second) <= 0x7f and neighbors(first).has(u8(Int(second)))
}

// The space bar is below C, V, B, N and M.
table neighbors(key: Char) -> Str {
  'q'  => "wa"
  'w'  => "qeas"
  'e'  => "wrsd"
  'r'  => "etdf"
  't'  => "ryfg"
  'y'  => "tugh"
  'u'  => "yihj"
  'i'  => "uojk"
  'o'  => "ipkl"
  'p'  => "ol;["
  'a'  => "qwsz"
  's'  => "weadzx"
  'd'  => "ersfxc"
  'f'  => "rtdgcv"
  'g'  => "tyfhvb"
  'h'  => "yugjbn"
  'j'  => "uihknm"
  'k'  => "iojlm,"
  'l'  => "opk;,"
  'z'  => "asx"
  'x'  => "sdzc"
  'c'  => "dfxv "
  'v'  => "fgcb "
  'b'  => "ghvn "
  'n'  => "hjbm "
  'm'  => "jkn ,"
  ' '  => "cvbnm"
  ';'  => "lp'"
  ','  => "mkl"
  '['  => "p'"
  '\'' => ";["
  else => ""
}
