// Rule 4: a word that's put back is left alone, through edits, undo and redo. The tests of one that
// has been erased are in put_back_erased.tests, and slow_model.tests tries the rule on any keys.
import server/scenarios { read_file, write_file }
import /src/app { Action, App, MenuAction }
import /src/letter { Letter, Span, splice_at }
import /src/timeline { Way }
import ./helpers/apps { after_typing, move_to, taught_app, type_in, with_cursor }
import ./helpers/desk { Desk, underlined }
import ./helpers/key_codes { backspace, ctrl_h, escape, open_dictionary }
import ./helpers/machine { finish, on_machine, press, start_editor }
import ./helpers/samples { few_words }

// Has "teh" put back at 2, and the cursor after the space that follows it.
fn with_put_back_word() -> Letter {
  var letter = Letter.new("a teh ")
  letter.correct_automatically(Span { start: 2, end: 5 }, "these")
  expect with_cursor(letter) == "a these |"
  letter.backspace()
  expect with_cursor(letter) == "a teh |"
  letter
}

fn Letter.is_put_back_at(self, start: Size) -> Bool { @is_put_back(Span { start, end: start + 3 }) }

table Fragment | keys: Str {
  typo         | "teh"
  first_half   | "th"
  second_half  | "ecat"
  word         | "cat"
  wide         | "é日"
  accent       | "\u{301}"
  dot          | "."
  digit        | "7"
  space        | " "
}

type Step = fragment(Fragment) | on_letter(Action) | on_menu(MenuAction) | resize(u8, u8)

type Side = before | after

// Each of these leaves the word as it was, but for its capitals.
type Rework =
  | write_around(Side, Fragment)
  | delete_around(Side)
  | retype_letter(at: u8, is_capital: Bool, order: Order)
  | retype_word(is_capital: Bool)

type Order = delete_first | type_before_it | type_after_it

// `start` is where the word "teh" is, before and after.
fn make_rework(edit app: App, edit start: Size, rework: Rework) {
  match rework {
    :write_around(:before, fragment) => {
      move_to(edit app, start)
      type_in(edit app, "{fragment.keys} ")
      start = app.letter.cursor
    }
    :write_around(:after, fragment) => {
      move_to(edit app, start + 3)
      type_in(edit app, " {fragment.keys}")
    }
    :delete_around(:before) => {
      move_to(edit app, 0)
      while start > 0 {
        size = app.letter.text.size
        type_in(edit app, ">")
        start -= size - app.letter.text.size
      }
    }
    :delete_around(:after) => {
      move_to(edit app, start + 3)
      while app.letter.text.size > start + 3 { type_in(edit app, ">") }
    }
    :retype_letter(at, is_capital, order) => {
      index = Int(at) % 3
      key = (if is_capital { "TEH" } else { "teh" })[index..index + 1]
      move_to(edit app, start + index)
      type_in(edit app, match order {
        :delete_first => ">{key}"
        :type_before_it => "{key}>"
        :type_after_it => "~{key}"
      })

      if order is :type_after_it {
        move_to(edit app, start + index)
        type_in(edit app, ">")
      }
    }
    :retype_word(is_capital) => {
      move_to(edit app, start + 3)
      type_in(edit app, if is_capital { "<<<Teh" } else { "<<<teh" })
    }
  }
}

// Putting a word back

test "Backspace puts back what was typed, and it's left alone there but not elsewhere" {
  expect after_typing("a tEh, <") == "a tEh, "
  expect after_typing("teh <<\n") == "teh\n"
  expect after_typing("teh <<<<<teh teh ") == "teh the "
  expect after_typing("th ecat << ") == "th ecat "
}

// The claims in key_rules.stet would hold if no key ever corrected anything.
test "every key for a blank corrects a word, and either Backspace puts it back" {
  var desk = Desk.new(list: few_words)
  desk.press("{open_dictionary}teh -> the, always\r")
  desk.press(escape)
  (key, blank) = each((" ", " "), ("\r", "\n"), ("\n", "\n"))
  desk.press("tEh{key}")
  expect desk.app.letter.text == "The{blank}"
  desk.press(each(backspace, ctrl_h))
  expect desk.app.letter.text == "tEh{blank}"
}

test "an automatic correction is announced, and the word that's put back is underlined" {
  var desk = Desk.new(list: few_words)
  desk.press("teh\t1 ".repeat(3))
  expect desk.press("teh ").text().contains("Corrected \"teh\"")
  expect underlined(desk.press(backspace)) == ["teh"]
}

test "Backspace only undoes a correction straight after it" {
  var letter = Letter.new("teh ")
  letter.correct_automatically(Span { start: 0, end: 3 }, "the")
  if each(true, false) { letter.move_to(4) } else { letter.insert("x") }
  letter.backspace()
  expect letter.text.trim() == "the"
}

test "a save between a correction and Backspace doesn't stop it being put back" with scenarios {
  on_machine(() => {
    write_file("mine", "teh -> the, always")
    editor = start_editor()
    press(editor, "teh ", "Corrected")
    write_file("mine", "zorb\nteh -> the, always")
    scenarios.wait(3s)
    expect read_file("letter") == "the "
    finish(editor, "{backspace}{backspace} teh ")
    expect read_file("letter") == "teh the "
  })
}

test "after any keys, a space changes nothing that Backspace doesn't put back for good" (
  steps: List<Step>,
  last: Fragment,
) {
  var app = taught_app()
  for step in steps {
    match step {
      :fragment(fragment) => type_in(edit app, fragment.keys)
      :on_letter(action) => app.apply(action)
      :on_menu(action) => app.apply_to_menu(action)
      :resize(columns, rows) => app.fit_page(columns, rows)
    }
  }

  type_in(edit app, last.keys)
  typed = "{app.letter.text[..app.letter.cursor]} {app.letter.text[app.letter.cursor..]}"
  type_in(edit app, " ")
  if app.letter.text != typed {
    type_in(edit app, "<")
    expect app.letter.text == typed
    type_in(edit app, "< ")
    expect app.letter.text == typed
  }
}

// Editing in it and around it

test "a put-back word stays so as the text before it changes" {
  var letter = with_put_back_word()
  letter.move_to(each(0, 2))
  for typed in ["t", "e", "h", " "] { letter.insert(typed) }
  expect letter.is_put_back_at(6) and not letter.is_put_back_at(letter.cursor - 4)
  letter.replace(Span { start: 0, end: 6 }, "")
  expect letter.is_put_back_at(0)
}

test "a put-back word stays so between places that change, even while it's half typed again" {
  var letter = with_put_back_word()
  letter.paste("b")
  letter.move_to(5)
  letter.backspace()
  is_whole = each(true, false)
  if is_whole { letter.insert("h") }
  size = letter.text.size
  letter.replace_all([splice_at(0, 1, "one"), splice_at(size - 1, size, "three")])
  ways = [Way.undo, :redo].first_items(each(0..=2)).map(way => way)
  for way in ways { _ = letter.retrace(way, lesson => lesson) }
  if not is_whole { letter.insert("h") }
  expect letter.is_put_back_at(if ways.size == 1 { 2 } else { 4 })
}

test "a word that was put back stays so when its letters are typed again" {
  expect after_typing("teh <^T>$< ") == "Teh "
  expect after_typing("Teh <^>t^so $< ") == "so teh "
  expect after_typing("teh <^T>E>H>$<, ") == "TEH, "
  expect after_typing("teh <^>>>teh^so $< ") == "so teh "
  expect after_typing("teh <cat^>>>>teh ") == "teh cat"
}

test "a word that was put back isn't corrected along with its neighbor, or by halves" {
  expect after_typing("hte <y ") == "hte y " and after_typing("hte <<<<<a hte ") == "a the "
  expect after_typing("ecat <^th $< ") == "th ecat "
  expect after_typing("o rm^f$ <^~~> ") == "fo rm "
}

test "another mistake in the same place is still corrected" {
  expect after_typing("teh <<<<<hte ") == "the "
  expect after_typing("i <<and ") == "and " and after_typing("teh <<y ") == "they "
}

test "however it's reworked, a word that was put back is left alone, and a new one isn't" (
  reworks: List<Rework>,
) {
  var app = taught_app(), start: Size = 0
  type_in(edit app, "teh <")
  for rework in reworks {
    make_rework(edit app, edit start, rework)
    var tried = copy app
    move_to(edit tried, start + 3)
    type_in(edit tried, " teh ")
    expect tried.letter.text[start..].lower_ascii().starts_with("teh the ")
  }
}

test "a put-back word stays so if it's deleted and typed again" {
  var letter = with_put_back_word()
  for _ in 0..4 { letter.backspace() }
  for typed in ["t", "e", "h", " ", "t", "e", "h"] { letter.insert(typed) }
  expect letter.is_put_back_at(2) and not letter.is_put_back_at(6)

  letter.move_to(2)
  letter.delete()
  letter.insert("T")
  expect letter.is_put_back_at(2)
}

// Undo and redo

test "a word that was put back is left alone when its deletion is undone" {
  expect after_typing("a teh <cat^{">".repeat(9)}%{"~".repeat(5)} ") == "a teh  cat"
  expect after_typing("a teh <cat{"<".repeat(9)}%^{"~".repeat(5)} ") == "a teh  cat"

  // The word that had come into its place isn't spared any longer.
  var app = taught_app()
  app.apply(:paste("teh "))
  type_in(edit app, "teh <^$<<<<<%&%^~~~ $< ")
  expect app.letter.text == "the  teh "
}

test "redoing a correction doesn't lift the block on what was typed" {
  expect after_typing("teh %&%< ") == "teh " and after_typing("teh %&<<<<teh teh ") == "teh the "
}

test "a put-back word that's one of the places is spared again after undo" {
  var letter = with_put_back_word()
  letter.replace_all([splice_at(0, 1, "one"), splice_at(2, 5, "the")])
  expect not letter.is_put_back_at(4)
  _ = letter.retrace(:undo, lesson => lesson)
  expect letter.text == "a teh " and letter.is_put_back_at(2)
}

test "undo doesn't pile later put-back words on an earlier word, which would keep them all" {
  var letter = Letter.new("a ")
  letter.paste("teh")
  for _ in 0..3 {
    letter.paste(" teh")
    letter.correct_automatically(Span { start: letter.cursor - 3, end: letter.cursor }, "the")
  }

  for _ in 0..6 { _ = letter.retrace(:undo, lesson => lesson) }
  expect letter.text == "a teh" and not letter.is_put_back_at(2)
}

test "what undo brings back of a put-back word can be typed out again" {
  expect after_typing("teh <<<$<<%h ") == "teh " and after_typing("a teh %%%&teh ") == "a teh "
}
