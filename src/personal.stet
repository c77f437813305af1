// The owner's dictionary: the words that he has added, and the corrections that he has accepted.

// `typo` is a key, so "Teh" and "teh" are one mistake. Either side may have spaces in it.
pub data Correction { typo: Text, fix: Text }

// Whether a correction is made without asking. One that's `learning` has to earn that.
pub type Mode = learning | always | never_automatic

pub data History { accepted: u32 = 0, mode: Mode = :learning }

pub type Entry = word(Text) | correction(Correction, History)

// What tells an entry from the others, and stays the same as its history changes.
pub type EntryName = word(Text) | correction(Correction)

pub fn Entry.name(self) -> EntryName {
  match self {
    :word(word) => :word(word)
    :correction(correction, _) => :correction(correction)
  }
}

pub data Personal {
  words: Set<Text> = Set(),
  corrections: Map<Correction, History> = Map(),
  // The lines of its file that begin with #.
  comments: List<Text> = [],
}

// This and the next two differ only in what they keep of a correction that's there already. This
// one keeps nothing.
pub fn Personal.put_exactly(edit self, take entry: Entry) {
  match take entry {
    :word(word) => @words.put(word)
    :correction(correction, history) => @corrections.put(correction, history)
  }
}

// For the dictionary's screen, where a correction that's entered again without a count keeps the
// one that it has.
pub fn Personal.put_keeping_count(edit self, take entry: Entry) {
  if edit entry is :correction(correction, history) and history.accepted == 0 {
    history.accepted = @times_accepted(correction)
  }

  @put_exactly(entry)
}

// For the lines of a file, where none is newer than another. The higher count stands, and "never"
// comes before "always".
pub fn Personal.put_keeping_stronger(edit self, take entry: Entry) {
  if edit entry is :correction(correction, history)
      and @corrections.get(correction) is some(other) {
    history.accepted = max(history.accepted, other.accepted)
    if history.mode is :learning or other.mode is :never_automatic { history.mode = other.mode }
  }

  @put_exactly(entry)
}

pub fn Personal.has(self, name: EntryName) -> Bool {
  match name {
    :word(word) => @words.has(word)
    :correction(correction) => @corrections.has(correction)
  }
}

pub fn Personal.remove(edit self, name: EntryName) {
  match name {
    :word(word) => @words.swap_remove(word)
    :correction(correction) => @corrections.swap_remove(correction)
  }
}

// Goes round the three modes of a correction. A word has none.
pub fn Personal.switch_mode(edit self, name: EntryName) {
  :correction(correction) = name else return
  edit history = @corrections[correction]
  history.mode = match history.mode {
    :learning => :always
    :always => :never_automatic
    :never_automatic => :learning
  }
}

// The words and then the corrections, each in alphabetical order.
pub fn Personal.names(self) -> List<EntryName> {
  words = @words.keys().sorted_by(word => (word.lower_ascii(), copy word))
  corrections =
    @corrections.keys().sorted_by(correction => (correction.typo[..], correction.fix[..]))
  var names = List<EntryName>()
  for word in take words { names.push(:word(word)) }
  for correction in take corrections { names.push(:correction(correction)) }
  names
}

// These are in the order of their names. There may be thousands, so their texts are moved.
pub fn Personal.entries(self) -> List<Entry> {
  var entries = List<Entry>()
  for name in take @names() {
    entries.push(match take name {
      :word(word) => :word(word)
      :correction(correction) => {
        history = copy @corrections[correction]
        :correction(correction, history)
      }
    })
  }

  entries
}

pub fn Personal.corrections_of(self, typo: Str) -> List<Correction> {
  claim every correction: Correction {
    result.has(correction) == (correction.typo == typo and @corrections.has(correction))
  }

  @corrections.filter_map((correction, _) => if correction.typo == typo {
    correction
  } else {
    none
  })
}

pub fn Personal.mode_of(self, correction: Correction) -> Mode? {
  @corrections.get(correction)?.mode
}

pub fn Personal.times_accepted(self, correction: Correction) -> u32 {
  @corrections.get(correction)?.accepted else 0
}

// The count stops at its type's limit, which only an edit by hand could bring it near.
pub fn Personal.accept(edit self, correction: Correction) {
  claim @times_accepted(correction)
    == min(Int((old self).times_accepted(correction)) + 1, u32.max_value())
  claim every other: Correction {
    if other != correction { @corrections.get(other) == (old @corrections).get(other) }
  }

  edit history = @corrections.get_or_insert(correction, History {})
  history.accepted = history.accepted.saturating_add(1)
}

// Only here for its claim: a history is what was accepted, and not when.
pub fn order_of_acceptances_is_forgotten(
  start: Personal,
  first: Correction,
  second: Correction,
) -> Bool {
  claim result

  var forward = copy start, backward = copy start
  forward.accept(first)
  forward.accept(second)
  backward.accept(second)
  backward.accept(first)
  forward == backward
}

// Whether `after` has every entry of `before`, with a count that's no lower, and still saying
// "never" if it did.
pub spec fn loses_nothing(before: Personal, after: Personal) -> Bool {
  (every word in before.words { after.words.has(word) })
    and every key, history in before.corrections {
      after.corrections.get(key) is some(now)
        and now.accepted >= history.accepted
        and (if history.mode is :never_automatic { now.mode is :never_automatic })
    }
}

// Counts the entries that have been removed or lowered. Losing a "never" counts as being lowered.
pub fn count_lost(before: Personal, after: Personal) -> Int {
  claim result >= 0 and (result == 0) == loses_nothing(before, after)

  before.words.count(word => not after.words.has(word))
    + before.corrections.count((key, history) => {
      not after.corrections.has(key)
        or after.times_accepted(key) < history.accepted
        or (history.mode is :never_automatic and after.mode_of(key) != history.mode)
    })
}

// Combines two dictionaries that both began as `base`. If both have changed an entry, mine wins,
// except over a "never" that they've added.
pub fn merge(base: Personal, mine: Personal, take theirs: Personal) -> Personal {
  claim every word: Text {
    result.words.has(word)
      == if mine.words.has(word) != base.words.has(word) {
        mine.words.has(word)
      } else {
        (old theirs).words.has(word)
      }
  }

  claim every key: Correction {
    if mine.corrections.get(key) == base.corrections.get(key) {
      result.corrections.get(key) == (old theirs).corrections.get(key)
    } else if (old theirs).mode_of(key) is some(:never_automatic)
        and base.mode_of(key) is not some(:never_automatic) {
      result.times_accepted(key)
        == (mine.corrections.get(key)?.accepted else (old theirs).times_accepted(key))
    } else {
      result.corrections.get(key) == mine.corrections.get(key)
    }
  }

  // Whatever I've done to an entry, a "never" that they've added to it isn't lost.
  claim every key, history in (old theirs).corrections {
    if history.mode is :never_automatic and base.mode_of(key) != history.mode {
      result.mode_of(key) == history.mode
    }
  }

  claim result.comments == (old theirs).comments

  theirs.words.retain(word => mine.words.has(word) or not base.words.has(word))
  theirs.words.add_all(mine.words.difference(base.words))
  theirs.corrections.retain((key, history) => {
    mine.corrections.has(key) or not base.corrections.has(key) or adds_never(base, key, history)
  })

  for key, history in mine.corrections {
    if base.corrections.get(key) == history { continue }

    if edit theirs.corrections.get(key) is some(their) and adds_never(base, key, their) {
      their.accepted = history.accepted
    } else {
      theirs.corrections[key] = history
    }
  }

  theirs
}

fn adds_never(base: Personal, key: Correction, history: History) -> Bool {
  history.mode is :never_automatic and base.mode_of(key) != history.mode
}
