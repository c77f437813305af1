// What a choice from the menu or a + puts in the dictionary, and how undo takes it back.
import ./personal { Correction, EntryName, History, Personal }
import ./timeline { Way }

fn if_gone_from(personal: Personal, take name: EntryName) -> EntryName? {
  if personal.has(name) { none } else { name }
}

// Adds the word, or counts an acceptance of the correction.
pub fn teach(edit personal: Personal, name: EntryName) {
  match name {
    :word(word) => personal.put_exactly(:word(word))
    :correction(correction) => personal.accept(correction)
  }
}

// A word that a step added, or one acceptance of a correction.
pub data Lesson {
  name: EntryName,
  // Whether the entry that's there now was created by this step.
  made_entry: Bool,
  // How often the entry had been removed by hand, before this step.
  removals: Int,
}

// Whether it's one acceptance of a correction, and is all that has changed from `before` to
// `after`.
pub spec fn Lesson.leads(self, removals: Removals, before: Personal, after: Personal) -> Bool {
  :correction(key) = @name else return false
  now = after.corrections.get(key) else return false
  @removals == removals.of(@name)
    and @made_entry == not before.corrections.has(key)
    and now.accepted == before.times_accepted(key) + 1
    and now.mode == (before.mode_of(key) else :learning)
    and after.words == before.words
    and after.comments == before.comments
    and every other: Correction {
      if other != key {
        after.corrections.get(other) == before.corrections.get(other)
      }
    }
}

// Counts how often each entry has been removed on the dictionary's screen or in its file. One
// that's entered again afterward has the same name, but nothing that an earlier step put there.
pub type Removals { counts: Frozen<Map<EntryName, Int>> }

pub fn Removals.new() -> Removals { Removals { counts: Frozen.of(Map()) } }

pub fn Removals.of(self, name: EntryName) -> Int { @counts.get(name) else 0 }

pub fn Removals.note(edit self, before: Personal, after: Personal) {
  claim every name: EntryName {
    if before.has(name) and not after.has(name) {
      @of(name) > (old self).of(name)
    } else {
      @of(name) == (old self).of(name)
    }
  }

  words = before.words.filter_map(word => if_gone_from(after, :word(word)))
  gone = words + before.corrections.filter_map((key, _) => if_gone_from(after, :correction(key)))
  for at, name in gone {
    invariant every other: EntryName {
      if gone[..at].has(other) {
        @of(other) > (old self).of(other)
      } else {
        @of(other) == (old self).of(other)
      }
    }

    @counts.edit_value((edit counts) => { counts.get_or_insert(name, 0) += 1 })
  }
}

// Returns what a step would put in the dictionary, or none if it would change nothing there.
pub fn lesson_for(personal: Personal, removals: Removals, take name: EntryName) -> Lesson? {
  changes_nothing = match name {
    :word(word) => personal.words.has(word)
    :correction(correction) => personal.times_accepted(correction) == u32.max_value()
  }

  if changes_nothing { return none }

  Lesson { made_entry: not personal.has(name), removals: removals.of(name), name }
}

// Takes a lesson out of the dictionary or gives it back, and returns what the step should keep.
// That's none if it changed nothing, so the step leaves the dictionary alone from then on.
pub fn Lesson.retrace(self, way: Way, removals: Removals, edit personal: Personal) -> Lesson? {
  claim if result is none or removals.of(@name) != @removals { personal == old personal }
  claim personal.comments == (old personal).comments
  claim every before: Personal {
    if way is :undo and @leads(removals, before, old personal) { personal == before }
  }

  // No other entry comes, goes or changes.
  claim every word: Text {
    if @name != :word(word) { personal.words.has(word) == (old personal).words.has(word) }
  }

  claim every key: Correction {
    if @name != :correction(key) {
      personal.corrections.get(key) == (old personal).corrections.get(key)
    }
  }

  // Its own correction changes by one acceptance. The entry goes only if the step created it, and
  // there's nothing else in it.
  claim every key, before in (old personal).corrections {
    if @name != :correction(key) or result is none {
      personal.corrections.get(key) == before
    } else if personal.corrections.get(key) is some(after) {
      after.mode == before.mode and after.accepted == before.accepted + way.offset
    } else {
      way is :undo and @made_entry and before.accepted == 1 and before.mode is :learning
    }
  }

  if removals.of(@name) != @removals { return none }

  match way {
    :undo => @take_back(edit personal)
    :redo => @give_back(removals, edit personal)
  }
}

fn Lesson.take_back(self, edit personal: Personal) -> Lesson? {
  if not personal.has(@name) { return none }

  if @name is :correction(correction) {
    history = personal.corrections[correction]
    if history.accepted == 0 { return none }

    lowered = History { ..history, accepted: history.accepted - 1 }
    if not @made_entry or lowered != History {} {
      personal.put_exactly(:correction(correction, lowered))
      return self
    }
  }

  personal.remove(@name)
  Lesson { ..self, made_entry: false }
}

fn Lesson.give_back(self, removals: Removals, edit personal: Personal) -> Lesson? {
  again = try lesson_for(personal, removals, @name)
  teach(edit personal, @name)
  Lesson { ..again, made_entry: again.made_entry or @made_entry }
}

// Only here for its claim: if nothing else has changed the dictionary, undo leaves it exactly as it
// was before the step, and redo as it was after, however often they take turns.
pub fn undo_and_redo_are_exact(before: Personal, removals: Removals, name: EntryName) -> Bool {
  claim result

  var after = copy before
  teach(edit after, name)
  lesson = lesson_for(before, removals, name) else return after == before

  var now = copy after
  undone = lesson.retrace(:undo, removals, edit now) else return false
  if now != before { return false }

  redone = undone.retrace(:redo, removals, edit now)
  now == after and redone == lesson
}
