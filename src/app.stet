// The state of the editor, and what the writer can do to it. There are no ports here.
import ./address_rule { spares_addresses }
import ./automatic
import ./hyphens
import ./lessons { Lesson, Removals }
import ./letter { Letter, Span }
import ./letter_words
import ./menu { Menu }
import ./page { Page }
import ./personal { EntryName, Personal }
import ./places
import ./speller { Speller }
import ./splices
import ./suggestions { Suggestion }
import ./timeline { Deed, Way, Wording }
import ./words

pub type Move =
  | left
  | right
  | up
  | down
  | page_up
  | page_down
  | row_start
  | row_end
  | letter_start
  | letter_end

// What a key does to the letter.
pub type Action =
  | type_char(Char)
  | new_line
  | paste(Text)
  | backspace
  | delete
  | move(Move)
  | offer_corrections
  | retrace(Way)

// What a key does while corrections are on offer.
pub type MenuAction =
  | choose(Size)
  | choose_selected
  | choose_everywhere
  | step(Int)
  | earlier_word
  | later_word
  | add_word
  | close

pub type App {
  pub readonly letter: Letter,
  pub readonly speller: Speller,
  pub readonly page: Page = Page.new(),
  pub readonly menu: Menu? = none,
  // What the last key did, if that needs saying.
  pub readonly notice: Text = "",
  // The column that a run of moves up and down began in, so that a short row doesn't lose it.
  goal_column: Size? = none,
  // Whether the last key typed or deleted, so that a word at the cursor may not be finished.
  is_typing: Bool = false,
  removals: Removals = Removals.new(),
}
  // The choices are never left over from an earlier text or dictionary.
  claim if @menu is some(open) {
    open.has_favorites_first(@speller.personal)
      and suggestions.is_ranked(@speller.personal, open.choices)
  }

  claim if @menu is some(open) {
    every choice in open.choices {
      @speller.accepts_phrase(choice.text) and spares_addresses(@letter.text.bytes, choice.span)
    }
  }

// Whether the latest step is a choice, whose lesson is all that the dictionary has gained.
pub spec fn App.has_learned_since(self, before: Personal) -> Bool {
  some(:choice(_, taught)) = @letter.latest_deed() else return false
  lesson = taught else return @speller.personal.value == before
  lesson.leads(@removals, before, @speller.personal)
}

pub fn App.new(text: Str, take speller: Speller) -> App {
  App { letter: Letter.new(text), speller }
}

// Makes a change that isn't a step. This closes the menu, whose choices may no longer be accepted
// words.
pub fn App.edit_personal(edit self, change: nonblocking fn(edit Personal)) {
  before = @speller.personal
  @speller.edit_personal(change)
  @removals.note(before, @speller.personal)
  @menu = none
}

pub fn App.set_personal(edit self, dictionary: Personal) {
  if dictionary != @speller.personal.value {
    @edit_personal((edit personal) => { personal = dictionary })
  }
}

// The position that the page keeps in view.
pub fn App.focus(self) -> Size {
  if @menu is some(open) { open.word.start } else { @letter.cursor }
}

pub fn App.fit_page(edit self, columns: Size, rows: Size) {
  @page.fit(@letter.text, @focus(), columns, rows)
}

// Returns the words to underline in a part of the letter.
pub fn App.underlined(self, part: Span) -> List<Span> {
  claim every word in result { spares_addresses(@letter.text.bytes, word) }

  letter_words.near(@speller, @letter.text, part)
    .filter(word => not @is_unfinished(word) and not @speller.accepts(word.of(@letter.text)))
}

fn App.is_unfinished(self, word: Span) -> Bool {
  if not @is_typing or @letter.cursor <= word.start { return false }

  @letter.cursor <= word.end or words.may_go_on_after(@letter.text[word.end..@letter.cursor])
}

pub fn App.apply(edit self, action: Action) {
  if action is not :move(:up | :down | :page_up | :page_down) { @goal_column = none }
  @menu = none
  @notice.clear()
  match action {
    :type_char(' ') => @type_blank(" ")
    :type_char(typed) => @letter.insert("{typed}")
    :new_line => @type_blank(copy @letter.line_break())
    :paste(pasted) => @letter.paste(pasted)
    :backspace => @letter.backspace()
    :delete => @letter.delete()
    :move(move) => @move(move)
    :offer_corrections => @offer_nearest()
    :retrace(way) => @retrace(way)
  }

  @is_typing = action is not :move(_) | :offer_corrections | :retrace(_)
}

pub fn App.end_run(edit self) { @letter.end_run() }

fn App.retrace(edit self, way: Way) {
  proved require @menu is none
  claim every before: Personal {
    if way is :undo and (old self).has_learned_since(before) { @speller.personal.value == before }
  }

  deed = @letter.retrace(way, lesson => {
    var remaining: Lesson? = none
    @speller.edit_personal((edit personal) => {
      remaining = lesson.retrace(way, @removals, edit personal)
    })

    remaining
  })

  @notice = if deed is some(done) { notice_for(way, done) } else { "Nothing to {way.name}." }
}

// Names the words of a step, since they may be off the screen.
fn notice_for(way: Way, deed: Deed) -> Text {
  did = if way is :undo { "Undid" } else { "Redid" }
  what = match deed {
    :typing | :backspaces | :deletes | :single_edit => return ""
    :automatic(wording) | :put_back(wording) | :choice(wording, _) =>
      "correcting \"{wording.typed}\" to \"{wording.fix}\""
    :addition(word, _) => "adding \"{word}\""
  }

  if deed is :choice(_, none) | :addition(_, none) {
    "{did} {what}, but left your dictionary alone."
  } else {
    "{did} {what}."
  }
}

fn App.type_blank(edit self, blank: Str) {
  proved require @menu is none
  claim if @letter.undoable is some(change) {
    change.typed.size > 0
      and change.span.end <= @letter.cursor
      and @letter.cursor + change.typed.size - change.span.size()
        == (old @letter).cursor + blank.size
  }

  claim if @letter.undoable is some(change) { not (old @speller).accepts_phrase(change.typed) }

  position = @letter.cursor
  @letter.insert(blank)
  if automatic.change_before(@speller, @letter, position) is some(change) {
    @letter.correct_automatically(change.span, change.text)
  }
}

// Looks back from the cursor first, since that's where a typist's latest mistake is. A word that
// starts at the cursor counts only if the writer has moved there.
fn App.offer_nearest(edit self) {
  @end_run()
  limit = if @is_typing { @letter.cursor } else { @letter.cursor + 1 }
  @offer(@unknown_before(limit) else @unknown_from(limit))
}

fn App.offer(edit self, word: Span?) {
  proved require if word is some(span) { spares_addresses(@letter.text.bytes, span) }

  @menu = word.map(span => Menu.new(@speller, @letter.text, span))
  if word is none { @notice = "There are no unknown words." }
}

fn App.unknown_before(self, position: Int) -> Span? {
  menu.unknown_before(@speller, @letter.text, position)
}

fn App.unknown_from(self, position: Int) -> Span? {
  menu.unknown_from(@speller, @letter.text, position)
}

pub fn App.apply_to_menu(edit self, action: MenuAction) {
  // Unless it's made everywhere, the letter only changes by one of the choices that were shown.
  claim action is :choose_everywhere
    or @letter.text == old @letter.text
    or (old @menu is some(shown) and any choice in shown.choices {
      letter.is_replaced(old @letter.text.bytes, choice.span, choice.text.bytes, @letter.text.bytes)
    })

  edit open = @menu else return
  word = open.word
  match action {
    :choose(index) => @choose(index)
    :choose_selected => @choose(copy open.selected)
    :choose_everywhere => @choose_everywhere()
    :step(by) => open.step(by)
    :earlier_word => @offer(@unknown_before(word.start) else @unknown_before(@letter.text.size))
    :later_word => @offer(@unknown_from(word.end) else @unknown_from(0))
    :add_word => @add_word(hyphens.plain(word.of(@letter.text)))
    :close => @menu = none
  }
}

fn App.choose(edit self, index: Size) {
  // The choice that's put in is the one that's counted.
  claim if old @menu is some(shown) and shown.choices.get(index) is some(chosen) {
    letter.is_replaced(old @letter.text.bytes, chosen.span, chosen.text.bytes, @letter.text.bytes)
      and @speller.personal.times_accepted(chosen.correction)
        == min(Int((old @speller).personal.times_accepted(chosen.correction)) + 1, u32.max_value())
  }

  open = @menu.take() else return
  choice = open.choices.get(index) else return
  @letter.replace(choice.span, choice.text, @deed_for(choice))
  if @count_acceptance(choice) is some(news) { @notice = news }
}

fn App.choose_everywhere(edit self) {
  claim if old @menu is some(shown) and shown.choices.get(shown.selected) is some(chosen) {
    @letter.text.bytes == splices.applied(
      places.of_choice(old @speller, old @letter, chosen),
      old @letter.text.bytes,
    )
      and @has_learned_since((old @speller).personal)
      and @menu is none
  } else {
    identical(self, old self)
  }

  open = @menu else return
  choice = copy open.choices.get(open.selected) else return
  @menu = none
  edits = places.of_choice(@speller, @letter, choice)
  noun = if edits.size == 1 { "place" } else { "places" }
  @notice = "Corrected \"{choice.span.of(@letter.text)}\" in {edits.size} {noun}."
  @letter.replace_all(edits, @deed_for(choice))
  if @count_acceptance(choice) is some(news) { @notice.add(" {news}") }
}

// This has to be asked before the letter or the dictionary changes.
fn App.deed_for(self, choice: Suggestion) -> Deed {
  wording = Wording { typed: choice.span.of(@letter.text), fix: choice.text }
  :choice(wording, lessons.lesson_for(@speller.personal, @removals, :correction(choice.correction)))
}

// Returns what to tell the writer, if the correction is now automatic.
fn App.count_acceptance(edit self, choice: Suggestion) -> Text? {
  proved require @menu is none
  claim if lessons.lesson_for((old @speller).personal, @removals, :correction(choice.correction))
      is some(lesson) {
    lesson.leads(@removals, (old @speller).personal, @speller.personal)
  } else {
    @speller.personal == (old @speller).personal
  }

  @speller.edit_personal(
    (edit personal) => lessons.teach(edit personal, :correction(choice.correction))
  )
  if not automatic.is_automatic(@speller.personal, choice.correction) { return none }

  "\"{choice.correction.typo}\" is corrected as you type from now on."
}

fn App.add_word(edit self, word: Str) {
  @menu = none
  name = EntryName.word(word)
  @letter.add_step(:addition(word, lessons.lesson_for(@speller.personal, @removals, name)))
  @speller.edit_personal((edit personal) => lessons.teach(edit personal, name))
  @notice = "\"{word}\" is now in your dictionary."
}

fn App.move(edit self, move: Move) {
  position = match move {
    :left => @letter.one_left()
    :right => @letter.one_right()
    :up => @rows_away(-1)
    :down => @rows_away(1)
    :page_up => @rows_away(-@page.height)
    :page_down => @rows_away(@page.height)
    :row_start => @page.position_at(@letter.text, @letter.cursor, 0, 0)
    :row_end => @page.position_at(@letter.text, @letter.cursor, 0, Size.largest())
    :letter_start => 0
    :letter_end => @letter.text.size
  }

  @letter.move_to(position)
}

fn App.rows_away(edit self, rows_down: Int) -> Size {
  column = @goal_column else @page.cursor_column(@letter.text, @letter.cursor)
  @goal_column = column
  @page.position_at(@letter.text, @letter.cursor, rows_down, column)
}
