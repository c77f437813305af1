// Drives the editor's state with no screen, which is the quickest way to test it.
import /src/app { App }
import /src/letter { Letter, Span }
import ./samples { new_speller, sample_words }

// The cursor is at the end of the letter.
pub fn new_app(text: Str = "", entries: Str = "", list: Str = sample_words) -> App {
  App.new(text, new_speller(list, entries))
}

const taught_words = "a and cat form from I the they"

const taught_entries = """
  teh -> the, always
  th ecat -> the cat, always
  i -> I, always
  form -> from, always
  hte -> the, always
  hte y -> they, always
  tehy -> they, always
  iand -> and, always
  ecat -> cat, always
  fo rm -> form, always
  fo -> from, always
  zzz -> unlisted, always
  """

// An editor with many automatic corrections, some of them for parts of each other's mistakes.
pub fn taught_app(text: Str = "") -> App { new_app(text, taught_entries, taught_words) }

// Returns the letter of a `taught_app` after the keys.
pub fn after_typing(keys: Str) -> Text {
  var app = taught_app()
  type_in(edit app, keys)
  app.letter.text
}

// A < stands for Backspace, a > for Delete, a ^ for Ctrl-Home, a $ for Ctrl-End, a ~ for Right,
// a % for Ctrl-Z and a & for Ctrl-Y.
pub fn type_in(edit app: App, keys: Str) {
  for key in keys.chars {
    app.apply(match key {
      '<' => :backspace
      '>' => :delete
      '^' => :move(:letter_start)
      '$' => :move(:letter_end)
      '~' => :move(:right)
      '%' => :retrace(:undo)
      '&' => :retrace(:redo)
      '\n' => :new_line
      else => :type_char(key)
    })
  }
}

pub fn move_to(edit app: App, position: Size) {
  require position <= app.letter.text.size

  app.apply(:move(:letter_start))
  while app.letter.cursor < position { app.apply(:move(:right)) }
  if app.letter.cursor != position { panic("no key puts the cursor there") }
}

// Shows the cursor as a bar.
pub fn with_cursor(letter: Letter) -> Text {
  "{letter.text[..letter.cursor]}|{letter.text[letter.cursor..]}"
}

pub fn unknown_words(app: App) -> List<Text> {
  text = app.letter.text
  app.underlined(Span { start: 0, end: text.size }).map(word => copy word.of(text))
}

// Presses Tab, and returns the menu's choices.
pub fn offers(edit app: App) -> List<Text> {
  app.apply(:offer_corrections)
  open = app.menu else return []
  open.choices.map(choice => copy choice.text)
}
