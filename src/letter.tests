// Shows the cursor as a bar.
fn Letter.shown(self) -> Text { "{@text[..@cursor]}|{@text[@cursor..]}" }

test "typing and deleting happen at the cursor" {
  var letter = Letter.new("Dear Sr")
  letter.move_to(letter.one_left())
  letter.insert("i")
  expect letter.shown() == "Dear Si|r"
  letter.delete()
  letter.backspace()
  expect letter.shown() == "Dear S|"
}

test "there's nothing to delete beyond either end" {
  var letter = Letter.new("a")
  letter.delete()
  letter.move_to(0)
  letter.backspace()
  expect letter.shown() == "|a"
}

test "an accent or a CR LF goes with one key" {
  var letter = Letter.new("cafe\u{301}\r\n")
  letter.backspace()
  expect letter.text == "cafe\u{301}"
  letter.backspace()
  expect letter.text == "caf"
}

test "the cursor keeps its place when a word is replaced" {
  for (cursor, expected) in [(1, "a| three b"), (4, "a three| b"), (7, "a three b|")] {
    var letter = Letter.new("a two b")
    letter.move_to(cursor)
    letter.replace(Span { start: 2, end: 5 }, "three")
    expect letter.shown() == expected
  }
}

test "a paste takes the letter's line breaks" {
  var unix = Letter.new(""), windows = Letter.new("\r\n")
  unix.paste("a\rb\r\nc\n")
  windows.paste("a\rb\r\nc\n")
  expect unix.text == "a\nb\nc\n" and windows.text == "\r\na\r\nb\r\nc\r\n"
}

// Has "teh" put back at 2, and the cursor after the space that follows it.
fn with_kept_word() -> Letter {
  var letter = Letter.new("a teh ")
  letter.correct_automatically(Span { start: 2, end: 5 }, "these")
  expect letter.shown() == "a these |"
  letter.backspace()
  expect letter.shown() == "a teh |"
  letter
}

fn Letter.is_kept_at(self, start: Size) -> Bool { @is_kept(Span { start, end: start + 3 }) }

test "Backspace only undoes a correction straight after it" {
  var letter = Letter.new("teh ")
  letter.correct_automatically(Span { start: 0, end: 3 }, "the")
  if each(true, false) { letter.move_to(4) } else { letter.insert("x") }
  letter.backspace()
  expect letter.text.trim() == "the"
}

test "a kept word stays kept as the text before it changes" {
  var letter = with_kept_word()
  letter.move_to(each(0, 2))
  for typed in ["t", "e", "h", " "] { letter.insert(typed) }
  expect letter.is_kept_at(6) and not letter.is_kept_at(letter.cursor - 4)
  letter.replace(Span { start: 0, end: 6 }, "")
  expect letter.is_kept_at(0)
}

test "a kept word stays kept if it's deleted and typed again" {
  var letter = with_kept_word()
  for _ in 0..4 { letter.backspace() }
  for typed in ["t", "e", "h", " ", "t", "e", "h"] { letter.insert(typed) }
  expect letter.is_kept_at(2) and not letter.is_kept_at(6)

  letter.move_to(2)
  letter.delete()
  letter.insert("T")
  expect letter.is_kept_at(2)
}

test "undo doesn't give the marks of later words to an earlier one, which would keep them all" {
  var letter = Letter.new("a ")
  letter.paste("teh")
  for _ in 0..3 {
    letter.paste(" teh")
    letter.correct_automatically(Span { start: letter.cursor - 3, end: letter.cursor }, "the")
  }

  for _ in 0..6 { _ = letter.retrace(:undo, lesson => lesson) }
  expect letter.text == "a teh" and not letter.is_kept_at(2)
}
