// Decides which corrections are made without asking.
import ./address_rule { spares_addresses }
import ./letter { Letter, Span }
import ./letter_words
import ./personal { Correction, Personal }
import ./places
import ./speller { Speller }
import ./suggestions { Suggestion }
import ./typography

// A correction becomes automatic once it's this far ahead of every other one for its mistake. So a
// mistake that stands for two words by turns is always asked about.
const lead_needed = 3

// Whether it says "never", or is spelled like one that does.
spec fn is_forbidden(personal: Personal, correction: Correction) -> Bool {
  any refused, history in personal.corrections {
    history.mode is :never_automatic
      and refused.typo == correction.typo
      and typography.key_of(refused.fix) == typography.key_of(correction.fix)
  }
}

// Whether the owner has taught a correction. It's the first of those that say "always", or none
// says so, and he has accepted it three times more than any other. One that's forbidden counts as
// saying "never", whatever its own mode.
pub spec fn is_taught(personal: Personal, correction: Correction) -> Bool {
  history = personal.corrections.get(correction) else return false
  (history.mode is :always or (history.mode is :learning and history.accepted >= 3))
    and not is_forbidden(personal, correction)
    and every rival, its in personal.corrections {
      if rival.typo == correction.typo and rival != correction {
        is_ordered = its.mode is :always and not is_forbidden(personal, rival)
        if history.mode is :always {
          not is_ordered or correction.fix < rival.fix
        } else {
          not is_ordered and history.accepted >= its.accepted + 3
        }
      }
    }
}

pub fn automatic_correction(personal: Personal, typo: Str) -> Correction? {
  claim if result is some(chosen) { chosen.typo == typo and is_taught(personal, chosen) }
  claim every correction: Correction {
    if correction.typo == typo and is_taught(personal, correction) { result == correction }
  }

  known = personal.corrections_of(typo)
  forbidden = forbidden_keys(personal, typo)
  allowed = known.filter(correction => not forbidden.has(typography.key_of(correction.fix)))
  ordered = allowed.filter(correction => personal.mode_of(correction) is :always)
  if not ordered.is_empty() { return ordered.min_by(correction => correction.fix[..]) }

  allowed.first_where(correction => {
    spare = Int(personal.times_accepted(correction)) - lead_needed
    personal.mode_of(correction) is :learning
      and spare >= 0
      and known.all(other => other == correction or personal.times_accepted(other) <= spare)
  })
}

// Returns the key of each fix that says "never" for a mistake.
fn forbidden_keys(personal: Personal, typo: Str) -> Set<Text> {
  claim every refused, history in personal.corrections {
    if history.mode is :never_automatic and refused.typo == typo {
      result.has(typography.key_of(refused.fix))
    }
  }

  claim every key in result {
    any refused, history in personal.corrections {
      history.mode is :never_automatic
        and refused.typo == typo
        and typography.key_of(refused.fix) == key
    }
  }

  var keys = Set<Text>()
  for refused, history in personal.corrections {
    if history.mode is :never_automatic and refused.typo == typo {
      keys.put(typography.key_of(refused.fix))
    }
  }

  keys
}

pub fn is_automatic(personal: Personal, correction: Correction) -> Bool {
  automatic_correction(personal, correction.typo) == correction
}

// Whether a correction in the dictionary is the automatic one for its mistake, and why.
pub type Status =
  | always
  | learned
  | learning   // It isn't far enough ahead, or another says "always".
  | outranked  // It says "always", but so does one that comes before it.
  | never_automatic
  | forbidden    // One that's spelled alike says "never".
  | unknown_fix  // Its words aren't accepted.

// This doesn't look at the mistake, which isn't corrected if it's accepted or has a digit.
pub fn status_of(speller: Speller, correction: Correction) -> Status {
  if speller.spell_phrase(correction.fix) is none { return :unknown_fix }

  personal = speller.personal
  is_forbidden = forbidden_keys(personal, correction.typo).has(typography.key_of(correction.fix))
  match personal.corrections[correction].mode {
    :never_automatic => :never_automatic
    :learning | :always if is_forbidden => :forbidden
    :learning => if is_automatic(personal, correction) { :learned } else { :learning }
    :always => if is_automatic(personal, correction) { :always } else { :outranked }
  }
}

// Returns the change to make now that a blank has been typed at `blank`. Punctuation isn't enough,
// since "teh" may still turn out to be "teh.example.com" or "teh-2".
pub fn change_before(speller: Speller, letter: Letter, blank: Size) -> Suggestion? {
  claim if result is some(change) {
    not speller.accepts_phrase(change.span.of(letter.text))
      and speller.accepts_phrase(change.text)
      and not letter.is_put_back(change.span)
      and is_automatic(speller.personal, change.correction)
      and change.correction.typo == typography.key_of(change.span.of(letter.text))
  }

  // The words that are put in are spelled like the taught ones.
  claim if result is some(change) {
    is_taught(speller.personal, change.correction)
      and typography.key_of(change.text) == typography.key_of(change.correction.fix)
  }

  // Whichever entry it comes from, it isn't a change that the owner has said "never" to.
  claim if result is some(change) {
    every refused, history in speller.personal.corrections {
      if history.mode is :never_automatic
          and refused.typo == typography.key_of(change.span.of(letter.text)) {
        typography.key_of(refused.fix) != typography.key_of(change.text)
      }
    }
  }

  claim if result is some(change) {
    change.span.size() > 0 and spares_addresses(letter.text.bytes, change.span)
  }

  word = try letter_words.before_blank(speller, letter.text, blank)
  if letter_words.pair_ending_with(speller, letter.text, word) is some(pair)
      and change_for(speller, letter, pair) is some(change) {
    return change
  }

  change_for(speller, letter, word)
}

fn change_for(speller: Speller, letter: Letter, span: Span) -> Suggestion? {
  places.change_at(
    speller,
    letter,
    span,
    typed => automatic_correction(speller.personal, typography.key_of(typed)),
  )
}
