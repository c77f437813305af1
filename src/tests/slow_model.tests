// Compares undo, redo and Ctrl-A with a slow model, which keeps the whole letter for each step.
import random
import unicode
import /src/app { App }
import /src/letter { Span }
import /src/personal { EntryName, History, Personal }
import /src/personal_text
import /src/suggestions { Suggestion }
import ./helpers/apps { new_app }
import /src/words

table Piece  | text: Str {
  typo       | "teh"
  set_off    | "teh "
  pair       | "th ecat "
  unlearned  | "adn"
  repeated   | "Adn adn, ADN "
  typeset    | "a\u{ad}dn adn\u{ad}t adn\u{2011}t adn "
  letter     | "t"
  wide       | "é日,"
  space      | " "
  line_break | "\n"
  nothing    | ""
}

table Line | text: Str {
  word     | "adn"
  unused   | "adn -> and"
  used     | "adn -> and, accepted 2"
  refused  | "adn -> and, accepted 1, never"
}

type Times = Int where 1 <= it <= 9

type Key =
  | write(Piece)
  | paste(Piece)
  | backspace(Times)
  | delete(Times)
  | left(Times)
  | to_end
  | choose
  | choose_everywhere
  | add_word
  | undo(Times)
  | redo(Times)
  | put_by_hand(Line)
  | remove_by_hand(Line)

// Each byte has a number of its own, so that a word can be told from another that's spelled alike.
data Version { text: Text, ids: List<Int>, cursor: Size }

data ModelStep {
  before: Version,
  after: Version,
  // The bytes that an automatic correction replaced.
  corrected: List<Int> = [],
  taught: EntryName? = none,
  is_creator: Bool = false,
}

type Model {
  now: Version = Version { text: "", ids: [], cursor: 0 },
  dictionary: Personal,
  steps: List<ModelStep> = [],
  done: Size = 0,
  run: Text = "",
  can_put_back: Bool = false,
  put_back: List<List<Int>> = [],
  next_id: Int = 0,
}

// `run` is empty for an edit that's always a step by itself.
fn Model.change(edit self, span: Span, text: Str, run: Str = "") {
  @can_put_back = false
  if span.size() == 0 and text.is_empty() { return }

  before = copy @now
  @now.text = before.text[..span.start] + text + before.text[span.end..]
  new_ids = List.filled_by(text.size, at => @next_id + at)
  @now.ids = copy before.ids[..span.start] + new_ids + before.ids[span.end..]
  @next_id += text.size
  if before.cursor > span.start or span.size() == 0 {
    @now.cursor = max(before.cursor, span.end) + text.size - span.size()
  }

  if run != "" and run == @run { @steps[@done - 1].after = @now } else { @add_step(before) }
  @run = run
}

// The places are in order.
fn Model.change_all(edit self, places: [Suggestion]) {
  for place in reverse places { @change(place.span, place.text, "everywhere") }
  @steps[@done - 1].after = @now
  @end_run()
}

fn Model.add_step(edit self, before: Version) {
  @steps.truncate(@done)
  @steps.push(ModelStep { before, after: @now })
  @done += 1
}

fn Model.end_run(edit self) { (@run, @can_put_back) = ("", false) }

// Does to the dictionary what a step does, the first time or at redo.
fn Model.teach(edit self, name: EntryName) {
  edit step = @steps[@done - 1]
  step.taught = name
  match name {
    :word(word) => if not @dictionary.words.add(word) { step.taught = none }
    :correction(correction) => {
      if not @dictionary.corrections.has(correction) { step.is_creator = true }
      @dictionary.corrections.get_or_insert(correction, History {}).accepted += 1
    }
  }
}

fn Model.undo(edit self) {
  @end_run()
  if @done == 0 { return }

  @done -= 1
  edit step = @steps[@done]
  @now = step.before
  if not step.corrected.is_empty() { @put_back.push_unique(step.corrected) }
  match copy step.taught else return {
    :word(word) => _ = @dictionary.words.swap_remove(word)
    :correction(correction) => {
      edit history = @dictionary.corrections[correction]
      if history.accepted == 0 {
        step.taught = none
        return
      }

      history.accepted -= 1
      if step.is_creator and history == History {} {
        _ = @dictionary.corrections.swap_remove(correction)
        step.is_creator = false
      }
    }
  }
}

fn Model.redo(edit self) {
  @end_run()
  step = copy @steps.get(@done) else return
  @done += 1
  @now = step.after
  if step.taught is some(name) { @teach(name) }
}

fn Model.remove_by_hand(edit self, name: EntryName) {
  if not @dictionary.names().has(name) { return }

  @dictionary.remove(name)
  for edit step in @steps {
    if step.taught == name { step.taught = none }
  }
}

// The model takes the editor's word for which corrections are offered or made.
fn press(edit app: App, edit model: Model, key: Key) {
  match key {
    :write(piece) => for char in piece.text.chars {
      app.apply(if char == '\n' { :new_line } else { :type_char(char) })
      model.change(Span { start: model.now.cursor, end: model.now.cursor }, "{char}", "typing")
      if char.is_space() { model.end_run() }
      if app.letter.undoable is some(change) {
        corrected = copy model.now.ids[change.span.start..change.typed_span().end]
        model.change(change.typed_span(), change.span.of(app.letter.text))
        model.steps[model.done - 1].corrected = corrected
        model.can_put_back = true
      }
    }
    :paste(piece) => {
      app.apply(:paste(piece.text))
      model.change(Span { start: model.now.cursor, end: model.now.cursor }, piece.text)
    }
    :backspace(times) => for _ in 0..times {
      span = Span { start: app.letter.one_left(), end: model.now.cursor }
      app.apply(:backspace)
      if model.can_put_back { model.undo() } else { model.change(span, "", "backspaces") }
    }
    :delete(times) => for _ in 0..times {
      model.change(Span { start: model.now.cursor, end: app.letter.one_right() }, "", "deletes")
      app.apply(:delete)
    }
    :left(_) | :to_end => {
      if key is :left(times) {
        for _ in 0..times { app.apply(:move(:left)) }
      } else {
        app.apply(:move(:letter_end))
      }

      model.end_run()
      model.now.cursor = app.letter.cursor
    }
    :choose | :choose_everywhere | :add_word => use_menu(edit app, edit model, key)
    :undo(times) | :redo(times) => for _ in 0..times {
      app.apply(:retrace(if key is :undo(_) { :undo } else { :redo }))
      if key is :undo(_) { model.undo() } else { model.redo() }
      expect_alike(app, model)
      expect_put_back_words_spared(app, model)
    }
    :put_by_hand(line) | :remove_by_hand(line) => {
      entry = personal_text.parse_entry(line.text) else panic("it's an entry")
      if key is :put_by_hand(_) {
        model.dictionary.put_exactly(entry)
      } else {
        model.remove_by_hand(entry.name())
      }

      app.set_personal(model.dictionary)
    }
  }

  expect_alike(app, model)
}

fn use_menu(edit app: App, edit model: Model, key: Key) {
  app.apply(:offer_corrections)
  model.run = ""
  open = copy app.menu else return
  if key is :add_word {
    app.apply_to_menu(:add_word)
    model.end_run()
    model.add_step(copy model.now)
    model.teach(:word(as_read(open.word.of(model.now.text)).0))
    return
  }

  if open.choices.first() is some(choice) {
    if key is :choose {
      model.change(choice.span, choice.text)
    } else {
      model.change_all(places_like(app, choice))
    }

    model.teach(:correction(choice.correction))
  }

  app.apply_to_menu(if key is :choose { :choose(0) } else { :choose_everywhere })
}

// Returns the text as it reads, and where each of its bytes really is.
fn as_read(text: Str) -> (Text, List<Size>) {
  var read = "", positions = List<Size>()
  for (at, char) in unicode.char_indices(text) {
    shown = match char {
      '\u{ad}' => ""
      '\u{2010}' | '\u{2011}' => "-"
      else => "{char}"
    }

    read.add(shown)
    for offset in 0..shown.size { positions.push(at + offset) }
  }

  (read, positions)
}

// Whether a word goes on into these characters, the nearest first.
fn goes_on(chars: [Char]) -> Bool {
  chars.get(if chars.first() == '-' { 1 } else { 0 }) is some(char) and unicode.is_letter(char)
}

// Tries every position, and asks each place's own menu what to put there.
fn places_like(app: App, choice: Suggestion) -> List<Suggestion> {
  text = app.letter.text
  (read, positions) = as_read(text)
  size = choice.correction.typo.size
  var found: List<Suggestion> = [choice]
  for at in 0..=read.size - size {
    if read.slice(at, at + size)?.lower_ascii() != choice.correction.typo { continue }

    start = positions[at]
    span = Span { start, end: positions[at + size - 1] + 1 }
    typed = span.of(text)
    if goes_on(read[..at].char_list().reversed())
        or goes_on(read[at + size..].char_list())
        or found.any(other => other.span.start < span.end and span.start < other.span.end)
        or app.speller.accepts_phrase(typed)
        or app.letter.is_put_back(span) {
      continue
    }

    first_word = Span { start, end: start + typed.find_or_end(' ') }
    found.extend(
      suggestions.suggest(app.speller, text, first_word)
        .filter(offer => offer.span == span and offer.correction == choice.correction)
    )
  }

  found.sorted_by(place => place.span.start)
}

fn expect_alike(app: App, model: Model) {
  expect app.letter.text == model.now.text and app.letter.cursor == model.now.cursor
  expect app.speller.personal.value == model.dictionary
}

fn expect_put_back_words_spared(app: App, model: Model) {
  for word in model.put_back {
    start = model.now.ids.find(word[0]) else continue
    span = Span { start, end: start + word.size }
    if model.now.ids[start..].first_items(word.size) == word
        and [span.start - 1, span.end].all(
          at => model.now.text.get(at) is none | some(' ' | '\n' | ',')
        ) {
      expect app.letter.is_put_back(span)
    }
  }
}

// Presses the keys, and then goes all the way back and forward again.
fn compare(keys: [Key]) {
  var app = new_app(list: "and cat the")
  var model = Model {
    dictionary: personal_text.parse("teh -> the, always\nth ecat -> the cat, always"),
  }

  app.set_personal(model.dictionary)
  for key in keys { press(edit app, edit model, key) }
  while model.done > 0 { press(edit app, edit model, :undo(1)) }
  expect app.letter.text == ""
  while model.done < model.steps.size { press(edit app, edit model, :redo(1)) }
}

test "after any keys, the letter, the dictionary and the put-back words agree with the model" (
  keys: List<Key>,
) {
  compare(keys)
}

test "they agree in long runs too, where steps pile up on the same words" {
  compare(long_run(each(0..40)))
}

fn long_run(seed: Int) -> List<Key> {
  var rng = random.new(seed)
  var keys = List<Key>()
  for _ in 0..60 {
    piece = Piece.all[rng.below(Piece.all.size)]
    line = Line.all[rng.below(Line.all.size)]
    times = 1 + rng.below(6)
    choices: List<Key> = [
      :write(piece),
      :write(piece),
      :write(:set_off),
      :paste(piece),
      :backspace(times),
      :delete(times),
      :left(times),
      :to_end,
      :choose,
      :choose_everywhere,
      :add_word,
      :undo(times),
      :redo(times),
      :put_by_hand(line),
      :remove_by_hand(line),
    ]
    keys.push(choices[rng.below(choices.size)])
  }

  keys
}

// Puts one word back between others that are spelled alike, and then presses the keys.
fn expect_no_other_spared(keys: [Key]) {
  var app = new_app(list: "and cat the")
  var model = Model { dictionary: personal_text.parse("teh -> the, always") }
  app.set_personal(model.dictionary)
  for key in [Key.paste(:set_off), :paste(:set_off), :paste(:set_off), :left(8)] {
    press(edit app, edit model, key)
  }

  others = words.all_words(model.now.text).map(word => copy model.now.ids[word.start..word.end])
  for key in [Key.write(:set_off), :backspace(1)] { press(edit app, edit model, key) }

  // So no other word is corrected and put back, unless the keys teach a correction again.
  model.dictionary = Personal {}
  app.set_personal(model.dictionary)
  for key in keys {
    press(edit app, edit model, key)
    if model.put_back.size > 1 { return }

    spared = words.all_words(model.now.text).filter(word => app.letter.is_put_back(word))
    expect spared.size <= 1
    expect spared.all(word => not others.has(copy model.now.ids[word.start..word.end]))
  }
}

test "after any keys, putting one word back has spared none that was in the letter" (
  erased: Times,
  keys: List<Key>,
) {
  expect_no_other_spared([Key.backspace(erased)] + keys)
}

test "none is spared in long runs either" { expect_no_other_spared(long_run(each(0..40))) }

test "none is spared after its letters have been run together with the put-back word's" {
  expect_no_other_spared([:backspace(2), :delete(1), :backspace(5)])
  expect_no_other_spared([:backspace(2), :delete(2), :undo(1), :backspace(2)])
  expect_no_other_spared([:backspace(4), :add_word, :paste(:typo), :choose, :undo(2)])
}
