import ./tests/helpers/samples { new_speller, plural_pairs }

test "a name needs its capital, and other words may have one" {
  speller = new_speller("the London don't")
  expect ["the", "The", "THE", "London", "LONDON", "don’t"].all(word => speller.accepts(word))
  expect not speller.accepts(each("london", "THe", "teh", "dont", ""))
}

test "a word with hyphens is accepted whole or by its parts" {
  speller = new_speller("well known vis-a-vis")
  expect speller.accepts("Well-Known") and speller.accepts("vis-a-vis")
  expect not speller.accepts(each("well-knwon", "vis", "well-"))
}

// Each row has a stem, the forms that it should bring with it, and some that it shouldn't.
const forms = [
  ("walk", "walks walked walking walker walkers walker's Walked WALKING", "walkes walkked walkeds"),
  ("box", "boxes boxed boxing", "boxs boxxed boxes's"),
  ("carry", "carries carried carrying carrier", "carrys carryed carriing"),
  ("play", "plays played player", "plaies plaied playyed"),
  ("hope", "hopes hoped hoping", "hopeed hopeing hopping"),
  ("stop", "stopped stopping stopper", "stoped stoping stopps"),
  ("quit", "quitting", "quiting"),
  ("look", "looked", "lookked"),
  ("visit", "visited visiting", "visitd"),
  ("prefer", "preferred", "preferd"),
  ("agree", "agreed agreeing", "agreeed agreing"),
  ("die", "died dying", "dieing diing"),
  ("be", "being", "bing"),
  ("go", "goes going", "goin"),
  ("panic", "panicked panics", "paniced"),
  ("happy", "happier happiest happily happiness", "happyer happyly happyness"),
  ("shy", "shyly shyness", "shiness"),
  ("gentle", "gently gentlest", "gentlely"),
  ("full", "fully fullness", "fullly"),
  ("real", "really", "realy"),
  ("true", "truly", "truely"),
  ("basic", "basically", "basicly"),
  ("café", "cafés", "cafes"),
  ("Kennedy", "Kennedys Kennedy's KENNEDY’S", "kennedys Kennedies Kennedying"),
  ("the", "The", "ther thes thed"),
  ("that", "that's that'll", "thats that're that's's"),
  ("I", "I'm I'll I've I'd", "i'm Is I're"),
  ("do", "don't doing", "dont do'nt"),
  ("have", "having Having haven't", "haveing haved"),
  ("up", "upped upper ups", "uped uper"),
  ("quiz", "quizzes quizzed", "quizes"),
  ("whole", "wholly", "wholely"),
  ("public", "publicly", "publically"),
  ("day", "daily days", "dayly"),
]

test "common endings are accepted, but only if they're spelled rightly" {
  for (stem, right, wrong) in forms {
    speller = new_speller(stem)
    expect right.words().filter(word => not speller.accepts(word)) == []
    expect wrong.words().filter(word => speller.accepts(word)) == []
  }
}

test "the list decides whether a long word doubles its last letter" {
  expect new_speller("occur").accepts("occurred")
  expect not new_speller("occur occurred").accepts("occured")
  expect not new_speller("visit visited").accepts("visitted")
}

test "every form that the rules make is traced back to its stem" (
  letters: List<u8>,
  ending: Ending,
) {
  stem = Text.from_chars(letters.first_items(6).map(at => Char("aeiouycklqstx"[Int(at) % 13])))
  expect endings.join(stem, ending).all(form => new_speller(stem).accepts(form))
}

test "everyday words are accepted from their stems" {
  speller = new_speller("have our can will up public")
  expect "having ours can't won't upped publicly".words().filter(word => not speller.accepts(word))
    == []
}

test "an ending doesn't hide a common mistake" { expect not new_speller("thy").accepts("thier") }

// English has few enough of these to list them all.
test "every usual contraction and possessive pronoun comes with its stem" {
  speller = new_speller("""
    I you he she it we they who what where how that there let her our their your
    is are was were do does did has have had can could will would shall should
    might must need ought dare
    """)
  all_forms = """
    I'm you're we're they're who're what're he's she's it's who's what's where's how's that's let's
    I've you've we've they've who've what've could've would've should've might've must've
    I'd you'd he'd she'd it'd we'd they'd who'd what'd where'd how'd that'd there'd
    I'll you'll he'll she'll it'll we'll they'll who'll what'll that'll there'll
    isn't aren't wasn't weren't don't doesn't didn't hasn't haven't hadn't can't couldn't won't
    wouldn't shan't shouldn't mightn't mustn't needn't oughtn't daren't hers its ours theirs yours
    """
  expect all_forms.words().filter(word => not speller.accepts(word)) == []
  expect all_forms.words().filter(word => new_speller("cat").accepts(word)) == []
}

test "whatever is listed, no ending makes a small word with two of its later letters swapped" {
  for word in "does have their there these this those were where".words() {
    for at in 1..word.size - 1 {
      var chars = word.char_list()
      chars.swap(at, at + 1)
      typed = Text.from_chars(chars)
      stems = Ending.all.flat_map(ending => endings.possible_stems(typed, ending))
      expect not new_speller(stems.join(" ")).accepts(typed)
    }
  }
}

test "a full list brings no word that it lacks but by an apostrophe, and the dictionary still does" {
  stems = forms.map(((stem, _, _)) => copy stem)
  full = new_speller(plural_pairs(10_000) + stems.join("\n"))
  var with_own_words = copy full
  with_own_words.edit_personal((edit personal) => personal.words.extend(stems))
  for stem in stems {
    for ending in Ending.all {
      for form in endings.join(stem, ending) {
        is_known = ending.suffix.has('\'') or stems.has(form)
        for word in [copy form, form.upper_ascii().replace("é", "É")] {
          expect full.accepts(word) == is_known and with_own_words.accepts(word)
          expect full.accepts("walk-{word}") == is_known
          expect (full.spell_phrase(word) is not none) == is_known
        }

        if not form.has('\'') { expect full.accepts("{form}'s") == is_known }
      }
    }
  }
}

test "a list is full by its different words that are another plus \"s\", in any order" {
  almost = plural_pairs(9_999) + "cat walk "
  for (more, is_full) in [
    ("cats", true),
    ("dogs dog", true),
    ("Annas Anna", true),
    ("zqaaas zqaaa dogs cat's Cats box boxes", false),
  ] {
    expect new_speller(almost + more).accepts("walked") == not is_full
  }
}

test "the dictionary's words neither make a list full nor lose their endings" {
  var speller = new_speller("walk")
  added = plural_pairs(10_000).words().map(word => copy word)
  speller.edit_personal((edit personal) => personal.words.extend(added))
  expect speller.accepts_phrase("walked zqabaing")
}
