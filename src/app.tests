import ./personal_text
import ./word_list { WordList }

const listed = "a and cat form from I the"

const dictionary = """
  teh -> the, always
  th ecat -> the cat, always
  i -> I, always
  form -> from, always
  zzz -> unlisted, always
  """

fn new_app() -> App {
  var app = App.new("", Speller.new(WordList.parse(listed)))
  app.set_personal(personal_text.parse(dictionary))
  app
}

// A < stands for Backspace.
fn App.type_in(edit self, keys: Str) {
  for key in keys.chars {
    @apply(match key {
      '<' => :backspace
      '\n' => :new_line
      else => :type_char(key)
    })
  }
}

fn after_typing(keys: Str) -> Text {
  var app = new_app()
  app.type_in(keys)
  app.letter.text
}

test "a learned mistake is corrected at the next space or line break" {
  expect after_typing("Teh cat (teh), TEH\ni teh") == "The cat (the), THE\nI teh"
  expect after_typing("th ecat. ") == "the cat. "
}

test "an accepted word isn't changed, and nothing is changed to an unknown one" {
  expect after_typing("form zzz ") == "form zzz "
}

test "an address, a word with digits or a paste is never corrected" {
  text = each("teh.com ", "www.teh ", "http://a/teh ", "a@teh ", "teh2 ", "2-teh ", "teh-2 ")
  expect after_typing(text) == text

  var app = new_app()
  app.apply(:paste("teh "))
  expect app.letter.text == "teh "
}

test "Backspace puts back what was typed, and it's left alone there but not elsewhere" {
  expect after_typing("a tEh, <") == "a tEh, "
  expect after_typing("teh <<\n") == "teh\n"
  expect after_typing("teh <<<<<teh teh ") == "teh the "
  expect after_typing("th ecat << ") == "th ecat "
}

test "the third acceptance makes a correction automatic" {
  var app = new_app()
  for _ in 0..3 {
    app.type_in("adn ")
    expect app.letter.undoable is none
    app.apply(:offer_corrections)
    app.apply_to_menu(:choose(0))
  }

  expect app.notice.contains("from now on")
  app.type_in("adn ")
  expect app.letter.text == "and and and and "
}

table Fragment | keys: Str {
  typo         | "teh"
  first_half   | "th"
  second_half  | "ecat"
  word         | "cat"
  wide         | "é日"
  accent       | "\u{301}"
  dot          | "."
  digit        | "7"
  space        | " "
}

type Step = fragment(Fragment) | on_letter(Action) | on_menu(MenuAction) | resize(u8, u8)

test "after any keys, a space changes nothing that Backspace doesn't put back for good" (
  steps: List<Step>,
  last: Fragment,
) {
  var app = new_app()
  for step in steps {
    match step {
      :fragment(fragment) => app.type_in(fragment.keys)
      :on_letter(action) => app.apply(action)
      :on_menu(action) => app.apply_to_menu(action)
      :resize(columns, rows) => app.fit_page(columns, rows)
    }
  }

  app.type_in(last.keys)
  typed = "{app.letter.text[..app.letter.cursor]} {app.letter.text[app.letter.cursor..]}"
  app.type_in(" ")
  if app.letter.text != typed {
    app.type_in("<")
    expect app.letter.text == typed
    app.type_in("< ")
    expect app.letter.text == typed
  }
}
