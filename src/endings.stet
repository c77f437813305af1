// The common English endings, and how each is spelled when it's joined to a stem.
import ./typography

pub table Ending | suffix: Str {
  s              | "s"
  ed             | "ed"
  ing            | "ing"
  er             | "er"
  ers            | "ers"
  est            | "est"
  ly             | "ly"
  ness           | "ness"
  apostrophe_s   | "'s"
  apostrophe_d   | "'d"
  apostrophe_ll  | "'ll"
  apostrophe_m   | "'m"
  apostrophe_re  | "'re"
  apostrophe_ve  | "'ve"
  n_t            | "n't"
}

// The most that an ending adds to a stem, as "ally" and "ness" do.
pub const max_added_bytes = 4

// The letters that endings, and the rules for joining them, can bring to a stem.
pub const added_letters: Set<Char> = Set.of("adegiklmnrstvy".char_list())

// These take only endings with apostrophes. Otherwise "ther" and "thats" would be accepted.
const small_word_list = """
  a am an and any are as at been but by could did does for from had has have he her here him his
  how i if in into is it its me my no nor not of on or our she should so than that the their them
  then there these they this those to too us was we were what when where which who why with would
  you your
  """
const small_words: Set<Text> = Set.of(small_word_list.words().map(word => copy word))

pub fn is_small_word(key: Str) -> Bool { small_words.has(key) }

// Small words with two letters swapped, which no ending may make, or "thy" would bring "thier". A
// swap of the first two is left out, since it turns "does" into "odes".
const mistyped_small_words: Set<Text> =
  Set.of(small_words.keys().flat_map(word => later_swaps(word)))

fn later_swaps(word: Str) -> List<Text> {
  var swaps = List<Text>()
  for at in 2..word.size {
    var chars = word.char_list()
    chars.swap(at - 1, at)
    swaps.push(Text.from_chars(chars))
  }

  swaps
}

// Common words that the rules below would refuse, or spell wrongly.
const exceptions: List<(Text, Ending, Text)> = [
  ("can", :n_t, "can't"),
  ("shall", :n_t, "shan't"),
  ("will", :n_t, "won't"),
  ("have", :ing, "having"),
  ("her", :s, "hers"),
  ("it", :s, "its"),
  ("our", :s, "ours"),
  ("their", :s, "theirs"),
  ("your", :s, "yours"),
  ("quiz", :s, "quizzes"),
  ("day", :ly, "daily"),
  ("public", :ly, "publicly"),
  ("whole", :ly, "wholly"),
]

// Returns every stem that a word could have been made from. `join` decides whether it was.
pub fn possible_stems(word: Str, ending: Ending) -> List<Text> {
  base = word.strip_suffix(ending.suffix) else return []
  var stems: List<Text> = [base, "{base}e"]

  // What the rules add to a stem, and what they take away.
  for (added, removed) in [("e", ""), ("i", "y"), ("ie", "y"), ("y", "ie"), ("k", ""), ("al", "")] {
    if base.strip_suffix(added) is some(rest) { stems.push("{rest}{removed}") }
  }

  if ending is :ly { stems.append(["{base}le", "{base}l"]) }
  if base.last_bytes(2).char_list() is [first, second] and first == second {
    stems.push(base[..base.size - 1])
  }

  for (stem, _, form) in exceptions {
    if form == word { stems.push(stem) }
  }

  stems
}

// Returns the right spellings of a stem with an ending. There are two where the choice depends on
// how the word is said, as with "visited" and "preferred", and none if the stem can't take it.
pub fn join(stem: Str, ending: Ending) -> List<Text> {
  for (its_stem, its_ending, form) in exceptions {
    if its_stem == stem and its_ending == ending { return [form] }
  }

  if not can_take(stem, ending) { return [] }

  starts: List<Text> = match ending {
    :s => before_s(stem)
    :ed | :ing | :er | :ers | :est => before_vowel(stem, ending)
    :ly => [before_ly(stem)]
    :ness => [before_consonant(stem)]
    :apostrophe_s | :apostrophe_d | :apostrophe_ll | :apostrophe_m => [stem]
    :apostrophe_re | :apostrophe_ve | :n_t => [stem]
  }

  starts.map(start => "{start}{ending.suffix}").filter(form => not mistyped_small_words.has(form))
}

fn can_take(stem: Str, ending: Ending) -> Bool {
  match ending {
    :apostrophe_s => not stem.is_empty() and not stem.has('\'')
    :apostrophe_d | :apostrophe_ll => {
      is_among(stem, "I you he she it we they who what where how that there")
    }
    :apostrophe_m => stem == "I"
    :apostrophe_re => is_among(stem, "you we they who what")
    :apostrophe_ve => is_among(stem, "I you we they who what could should would might must")
    :n_t => {
      is_among(stem, "do does did is are was were has have had")
        or is_among(stem, "could should would might must need ought dare")
    }
    :s => takes_plain_endings(stem)
    :ed | :ing | :er | :ers | :est | :ly | :ness => {
      takes_plain_endings(stem) and not is_name(stem) and syllables(stem) > 0
    }
  }
}

fn is_among(stem: Str, stems: Str) -> Bool { stems.words().has(stem) }

// Those are the endings with no apostrophe.
fn takes_plain_endings(stem: Str) -> Bool {
  stem.size >= 2 and not stem.has('\'') and not is_small_word(stem)
}

fn is_name(stem: Str) -> Bool { typography.has_capitals(stem) }

fn before_s(stem: Str) -> List<Text> {
  if ["s", "x", "z", "ch", "sh"].any(end => stem.ends_with(end)) { return ["{stem}e"] }
  if is_name(stem) { return [stem] }
  if after_consonant(stem, "y") is some(rest) { return ["{rest}ie"] }
  if after_consonant(stem, "o") is not none { [stem, "{stem}e"] } else { [stem] }
}

fn before_vowel(stem: Str, ending: Ending) -> List<Text> {
  if ending is :ing {
    if stem.strip_suffix("ie") is some(rest) { return ["{rest}y"] }
    if stem == "be" or ["ee", "oe", "ye"].any(end => stem.ends_with(end)) { return [stem] }
  } else if after_consonant(stem, "y") is some(rest) {
    return ["{rest}i"]
  }

  if stem.strip_suffix("e") is some(rest) { return [rest] }
  if stem.ends_with("ic") { return ["{stem}k"] }
  if not ends_in_short_syllable(stem) { return [stem] }

  doubled = "{stem}{stem.last_bytes(1)}"
  if syllables(stem) == 1 { [doubled] } else { [stem, doubled] }
}

fn before_ly(stem: Str) -> Text {
  if after_consonant(stem, "le") is some(rest) { return rest }
  if stem.ends_with("ll") or is_among(stem, "true due") { return stem[..stem.size - 1] }
  if stem.ends_with("ic") { "{stem}al" } else { before_consonant(stem) }
}

fn before_consonant(stem: Str) -> Text {
  if after_consonant(stem, "y") is some(rest) and syllables(stem) > 1 { "{rest}i" } else { stem }
}

// Returns the stem without `end`, if it ends in a consonant and then that.
fn after_consonant(stem: Str, end: Str) -> Str? {
  from stem

  rest = try stem.strip_suffix(end)
  if not rest.is_empty() and is_consonant(rest, rest.size - 1) { rest } else { none }
}

// As in "stop", "up" and "quit", but not "look", "fix" or "help".
fn ends_in_short_syllable(stem: Str) -> Bool {
  last = stem.size - 1
  last >= 1
    and (last == 1 or is_consonant(stem, last - 2))
    and is_vowel(stem, last - 1)
    and is_consonant(stem, last)
    and stem[last] is not 'h' | 'w' | 'x'
}

fn syllables(stem: Str) -> Int {
  var count = 0
  for at in 0..stem.size {
    if is_vowel(stem, at) and (at == 0 or not is_vowel(stem, at - 1)) { count += 1 }
  }

  count
}

fn is_vowel(stem: Str, at: Int) -> Bool {
  match stem[at] {
    'a' | 'e' | 'i' | 'o' => true
    'u' => at == 0 or stem[at - 1] != 'q'
    'y' => at > 0
    else => false
  }
}

fn is_consonant(stem: Str, at: Int) -> Bool { stem[at].is_letter() and not is_vowel(stem, at) }

expect join("", :apostrophe_s) == []
