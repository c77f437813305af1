import ./tests/helpers/apps { with_cursor }

pub fn splice_at(start: Size, end: Size, text: Str) -> Splice {
  Splice { span: Span { start, end }, text }
}

test "typing and deleting happen at the cursor" {
  var letter = Letter.new("Dear Sr")
  letter.move_to(letter.one_left())
  letter.insert("i")
  expect with_cursor(letter) == "Dear Si|r"
  letter.delete()
  letter.backspace()
  expect with_cursor(letter) == "Dear S|"
}

test "there's nothing to delete beyond either end" {
  var letter = Letter.new("a")
  letter.delete()
  letter.move_to(0)
  letter.backspace()
  expect with_cursor(letter) == "|a"
}

test "an accent or a CR LF goes with one key" {
  var letter = Letter.new("cafe\u{301}\r\n")
  letter.backspace()
  expect letter.text == "cafe\u{301}"
  letter.backspace()
  expect letter.text == "caf"
}

test "the cursor keeps its place when a word is replaced" {
  for (cursor, expected) in [(1, "a| three b"), (4, "a three| b"), (7, "a three b|")] {
    var letter = Letter.new("a two b")
    letter.move_to(cursor)
    letter.replace(Span { start: 2, end: 5 }, "three")
    expect with_cursor(letter) == expected
  }
}

test "a paste takes the letter's line breaks" {
  var unix = Letter.new(""), windows = Letter.new("\r\n")
  unix.paste("a\rb\r\nc\n")
  windows.paste("a\rb\r\nc\n")
  expect unix.text == "a\nb\nc\n" and windows.text == "\r\na\r\nb\r\nc\r\n"
}
