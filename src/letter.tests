// Shows the cursor as a bar.
fn Letter.shown(self) -> Text { "{@text[..@cursor]}|{@text[@cursor..]}" }

test "typing and deleting happen at the cursor" {
  var letter = Letter.new("Dear Sr")
  letter.move_to(letter.one_left())
  letter.insert("i")
  expect letter.shown() == "Dear Si|r"
  letter.delete()
  letter.backspace()
  expect letter.shown() == "Dear S|"
}

test "there's nothing to delete beyond either end" {
  var letter = Letter.new("a")
  letter.delete()
  letter.move_to(0)
  letter.backspace()
  expect letter.shown() == "|a"
}

test "an accent or a CR LF goes with one key" {
  var letter = Letter.new("cafe\u{301}\r\n")
  letter.backspace()
  expect letter.text == "cafe\u{301}"
  letter.backspace()
  expect letter.text == "caf"
}

test "the cursor keeps its place when a word is replaced" {
  for (cursor, expected) in [(1, "a| three b"), (4, "a three| b"), (7, "a three b|")] {
    var letter = Letter.new("a two b")
    letter.move_to(cursor)
    letter.replace(Span { start: 2, end: 5 }, "three")
    expect letter.shown() == expected
  }
}

test "a paste takes the letter's line breaks" {
  var unix = Letter.new(""), windows = Letter.new("\r\n")
  unix.paste("a\rb\r\nc\n")
  windows.paste("a\rb\r\nc\n")
  expect unix.text == "a\nb\nc\n" and windows.text == "\r\na\r\nb\r\nc\r\n"
}

// Has "teh" put back at 2, and the cursor after the space that follows it.
fn with_kept_word() -> Letter {
  var letter = Letter.new("a teh ")
  letter.correct_automatically(Span { start: 2, end: 5 }, "these")
  expect letter.shown() == "a these |"
  letter.backspace()
  expect letter.shown() == "a teh |"
  letter
}

fn Letter.is_kept_at(self, start: Size) -> Bool { @is_kept(Span { start, end: start + 3 }) }

test "Backspace only undoes a correction straight after it" {
  var letter = Letter.new("teh ")
  letter.correct_automatically(Span { start: 0, end: 3 }, "the")
  if each(true, false) { letter.move_to(4) } else { letter.insert("x") }
  letter.backspace()
  expect letter.text.trim() == "the"
}

test "a kept word stays kept as the text before it changes" {
  var letter = with_kept_word()
  letter.move_to(each(0, 2))
  for typed in ["t", "e", "h", " "] { letter.insert(typed) }
  expect letter.is_kept_at(6) and not letter.is_kept_at(letter.cursor - 4)
  letter.replace(Span { start: 0, end: 6 }, "")
  expect letter.is_kept_at(0)
}

test "a kept word stays kept if it's deleted and typed again" {
  var letter = with_kept_word()
  for _ in 0..4 { letter.backspace() }
  for typed in ["t", "e", "h", " ", "t", "e", "h"] { letter.insert(typed) }
  expect letter.is_kept_at(2) and not letter.is_kept_at(6)

  letter.move_to(2)
  letter.delete()
  letter.insert("T")
  expect letter.is_kept_at(2)
}

test "undo doesn't give the marks of later words to an earlier one, which would keep them all" {
  var letter = Letter.new("a ")
  letter.paste("teh")
  for _ in 0..3 {
    letter.paste(" teh")
    letter.correct_automatically(Span { start: letter.cursor - 3, end: letter.cursor }, "the")
  }

  for _ in 0..6 { _ = letter.retrace(:undo, lesson => lesson) }
  expect letter.text == "a teh" and not letter.is_kept_at(2)
}

fn splice_at(start: Size, end: Size, text: Str) -> Splice {
  Splice { span: Span { start, end }, text }
}

test "several places change in one step, and the cursor keeps its place among them" {
  (cursor, expected) = each(
    (0, "|three a b é"),
    (1, "three| a b é"),
    (3, "three| a b é"),
    (4, "three |a b é"),
    (6, "three a| b é"),
    (8, "three a |b é"),
    (10, "three a b |é"),
    (13, "three a b é|"),
  )
  var letter = Letter.new("two one b six")
  letter.move_to(cursor)
  before = letter.shown()
  letter.replace_all([splice_at(0, 3, "three"), splice_at(4, 7, "a"), splice_at(10, 13, "é")])
  for _ in 0..2 {
    expect letter.shown() == expected
    _ = letter.retrace(:undo, lesson => lesson)
    expect letter.shown() == before and letter.retrace(:undo, lesson => lesson) is none
    _ = letter.retrace(:redo, lesson => lesson)
  }
}

test "a kept word stays kept between places that change, even while it's half typed again" {
  var letter = with_kept_word()
  letter.paste("b")
  letter.move_to(5)
  letter.backspace()
  is_whole = each(true, false)
  if is_whole { letter.insert("h") }
  size = letter.text.size
  letter.replace_all([splice_at(0, 1, "one"), splice_at(size - 1, size, "three")])
  ways = [Way.undo, :redo].first_items(each(0..=2)).map(way => way)
  for way in ways { _ = letter.retrace(way, lesson => lesson) }
  if not is_whole { letter.insert("h") }
  expect letter.is_kept_at(if ways.size == 1 { 2 } else { 4 })
}

test "a kept word that's one of the places is kept again after undo" {
  var letter = with_kept_word()
  letter.replace_all([splice_at(0, 1, "one"), splice_at(2, 5, "the")])
  expect not letter.is_kept_at(4)
  _ = letter.retrace(:undo, lesson => lesson)
  expect letter.text == "a teh " and letter.is_kept_at(2)
}
