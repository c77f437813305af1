// Rules 3, 4, 5, 9 and 10 of NOTES.md, stated of the keys themselves. The program never calls
// these functions. Each presses keys in any state of the editor, and is proved to return true.
part of view

table BlankKey | event: Event {
  space        | :key(:char(' '), :plain)
  enter        | :key(:enter, :plain)
  ctrl_j       | :key(:char('j'), :ctrl)
}

table BackspaceKey | event: Event {
  backspace        | :key(:backspace, :plain)
  ctrl_h           | :key(:char('h'), :ctrl)
}

// Returns the letter as it would be if nothing were ever corrected.
fn as_typed(before: App, key: BlankKey) -> Letter {
  var typed = copy before.letter
  typed.insert(if key is :space { " " } else { before.letter.line_break() })
  typed
}

// A space or a line break changes nothing else, but for one stretch of text that isn't in an
// address and wasn't put back.
pub fn a_blank_spares_addresses_and_put_backs(before: App, key: BlankKey) -> ProofOnly<Bool> {
  require key is not :enter or before.menu is none
  claim result

  typed = as_typed(before, key)
  var after = copy before
  _ = handle(edit after, key.event)
  change = after.letter.undoable else return proof_only(after.letter.text == typed.text)

  mistake = change.typed_span()
  fix = change.span.of(after.letter.text)
  prove letter.is_replaced(typed.text.bytes, mistake, fix.bytes, after.letter.text.bytes)
  prove spares_addresses(typed.text.bytes, mistake)
  prove not typed.is_put_back(mistake)
  proof_only(
    letter.is_replaced(typed.text.bytes, mistake, fix.bytes, after.letter.text.bytes)
      and spares_addresses(typed.text.bytes, mistake)
      and not typed.is_put_back(mistake)
  )
}

// What it replaces is misspelled, and what it puts in is the correction that was taught for that.
pub fn a_blank_only_corrects_as_taught(before: App, key: BlankKey) -> Bool {
  require key is not :enter or before.menu is none
  claim result

  var after = copy before
  _ = handle(edit after, key.event)
  change = after.letter.undoable else return true

  fix = change.span.of(after.letter.text)
  prove before.speller.accepts_phrase(fix)
  taught = automatic.automatic_correction(before.speller.personal, typography.key_of(change.typed))
    else return false
  not before.speller.accepts_phrase(change.typed)
    and before.speller.accepts_phrase(fix)
    and typography.key_of(fix) == typography.key_of(taught.fix)
}

// If a space or a line break set off a correction, Backspace gives back the text and the cursor
// exactly as they were typed, and the word counts as put back.
pub fn backspace_gives_back_what_was_typed(
  before: App,
  key: BlankKey,
  undo: BackspaceKey,
) -> ProofOnly<Bool> {
  require key is not :enter or before.menu is none
  claim result

  typed = as_typed(before, key)
  var after = copy before
  _ = handle(edit after, key.event)
  change = after.letter.undoable else return proof_only(true)

  // The correction left all that Backspace needs.
  prove after.menu is none and change.typed.size > 0 and change.span.end <= after.letter.cursor

  // Putting the typed text back in its place gives the letter as it was typed.
  prove letter.is_replaced(
    after.letter.text.bytes, change.span, change.typed.bytes, typed.text.bytes,
  )

  _ = handle(edit after, undo.event)
  mistake = change.typed_span()
  proof_only(
    after.letter.text == typed.text
      and after.letter.cursor == typed.cursor
      and after.letter.has_put_back(mistake.start, mistake.end)
  )
}

// Every other character goes into the letter as it is, unless the open menu shows it as a key.
pub fn a_character_is_never_lost(before: App, char: Char) -> Bool {
  require char != ' '
  claim result

  if before.menu is some(open)
      and (char == '+' or Int('1') <= Int(char) < Int('1') + min(open.choices.size, 9)) {
    return true
  }

  var typed = copy before.letter, after = copy before
  typed.insert("{char}")
  _ = handle(edit after, :key(:char(char), :plain))
  after.letter.text == typed.text and after.menu is none
}

table RetraceKey | event: Event            | way: Way {
  ctrl_z         | :key(:char('z'), :ctrl) | :undo
  ctrl_y         | :key(:char('y'), :ctrl) | :redo
}

// Ctrl-Z and Ctrl-Y go one step along the letter's texts, if there is one, and change none of them.
pub fn undo_and_redo_keep_every_text(before: App, key: RetraceKey) -> ProofOnly<Bool> {
  claim result

  var after = copy before
  _ = handle(edit after, key.event)
  proof_only(
    after.letter.has_texts_of(
      before.letter,
      if before.letter.has_step(key.way) { key.way.offset } else { 0 },
    )
      and after.menu is none
      and after.letter.undoable is none
  )
}

const ctrl_a: Event = :key(:char('a'), :ctrl)

// Ctrl-A changes the places that have the selected choice's mistake and nothing else, and counts
// one acceptance. With no choice, it does nothing.
pub fn ctrl_a_changes_only_the_mistake(before: App) -> ProofOnly<Bool> {
  claim result

  var after = copy before
  _ = handle(edit after, ctrl_a)
  open = before.menu else return proof_only(identical(after, before))
  choice = open.choices.get(open.selected) else return proof_only(identical(after, before))

  edits = places.of_choice(before.speller, before.letter, choice)
  var counted = copy before.speller.personal.value
  counted.accept(choice.correction)
  prove after.speller.personal.value == counted
  prove after.letter.text.bytes == splices.applied(edits, before.letter.text.bytes)
  proof_only(
    after.letter.text.bytes == splices.applied(edits, before.letter.text.bytes)
      and after.speller.personal.value == counted
      and after.menu is none
  )
}

// One Ctrl-Z gives back the text, the cursor and the dictionary as they were before Ctrl-A.
pub fn one_undo_takes_back_ctrl_a(before: App) -> Bool {
  require before.menu is some(open) and open.selected < open.choices.size
  claim result

  var after = copy before
  _ = handle(edit after, ctrl_a)
  prove after.has_learned_since(before.speller.personal)
  _ = handle(edit after, RetraceKey.ctrl_z.event)
  prove after.letter.text_at(0) == before.letter.text_at(0)
  prove after.letter.text == before.letter.text
  prove after.letter.cursor == before.letter.cursor
  prove after.speller.personal.value == before.speller.personal.value
  after.letter.text == before.letter.text
    and after.letter.cursor == before.letter.cursor
    and after.speller.personal.value == before.speller.personal.value
}
