// What a choice from the menu or a + puts in the dictionary, and how undo takes it back.
import ./personal { Correction, History, Personal }
import ./timeline { Way }

// The name of an entry.
pub type Topic = word(Text) | correction(Correction)

// A word that a step added, or one acceptance of a correction.
pub data Lesson {
  topic: Topic,
  // Whether the entry that's there now was created by this step.
  made_entry: Bool,
  // How often the entry had been removed by hand, before this step.
  removals: Int,
}

// Counts how often each entry has been removed on the dictionary's screen or in its file. One
// that's entered again afterward has the same name, but nothing that an earlier step put there.
pub type Removals { counts: Frozen<Map<Topic, Int>> }

pub fn Removals.new() -> Removals { Removals { counts: Frozen.of(Map()) } }

pub fn Removals.of(self, topic: Topic) -> Int { @counts.get(topic) else 0 }

pub fn Removals.note(edit self, before: Personal, after: Personal) {
  for word in before.words {
    if not after.words.has(word) { @add(:word(word)) }
  }

  for correction, _ in before.corrections {
    if not after.corrections.has(correction) { @add(:correction(correction)) }
  }
}

fn Removals.add(edit self, take topic: Topic) {
  @counts.edit_value((edit counts) => counts.increment(topic))
}

// Returns what a step would put in the dictionary, or none if it would change nothing there.
pub fn lesson_for(personal: Personal, removals: Removals, take topic: Topic) -> Lesson? {
  made_entry = match topic {
    :word(word) => if personal.words.has(word) { return none } else { true }
    :correction(correction) => {
      if personal.times_accepted(correction) == u32.max_value() { return none }
      not personal.corrections.has(correction)
    }
  }

  Lesson { made_entry, removals: removals.of(topic), topic }
}

// Takes a lesson out of the dictionary or gives it back, and returns what the step should keep.
// That's none if it changed nothing, so the step leaves the dictionary alone from then on.
pub fn Lesson.retrace(self, way: Way, removals: Removals, edit personal: Personal) -> Lesson? {
  if removals.of(@topic) != @removals { return none }

  match way {
    :undo => @take_back(edit personal)
    :redo => @give_back(removals, edit personal)
  }
}

fn Lesson.take_back(self, edit personal: Personal) -> Lesson? {
  match @topic {
    :word(word) => if not personal.words.has(word) {
      return none
    } else {
      personal.remove(:word(word))
    }
    :correction(correction) => {
      history = try personal.corrections.get(correction)
      if history.accepted == 0 { return none }

      lowered = History { ..history, accepted: history.accepted - 1 }
      if not @made_entry or lowered != History {} {
        personal.put(:correction(correction, lowered))
        return self
      }

      personal.remove(:correction(correction, lowered))
    }
  }

  Lesson { ..self, made_entry: false }
}

fn Lesson.give_back(self, removals: Removals, edit personal: Personal) -> Lesson? {
  again = try lesson_for(personal, removals, @topic)
  match @topic {
    :word(word) => personal.put(:word(word))
    :correction(correction) => personal.accept(correction)
  }

  Lesson { ..again, made_entry: again.made_entry or @made_entry }
}
