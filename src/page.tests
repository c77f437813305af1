import ./letter { Letter }

fn page_for(letter: Letter, columns: Size, rows: Size) -> Page {
  var page = Page.new()
  page.fit(letter.text, letter.cursor, columns, rows)
  page
}

fn Page.lines(self, letter: Letter) -> List<Text> {
  @visible_rows(letter.text, letter.cursor).spans.map(row => copy row.of(letter.text))
}

fn wrapped(text: Str, width: Size) -> List<Text> {
  letter = Letter.new(text)
  page_for(letter, width + spare_columns, 100).lines(letter)
}

test "rows break after a space, or inside a word that's too long" {
  expect wrapped("one two three four", 7) == ["one two ", "three ", "four"]
  expect wrapped("a abcdefgh", 5) == ["a ", "abcde", "fgh"]
  expect wrapped("a\r\n\nb\n", 5) == ["a", "", "b", ""]
  expect wrapped("日本語です", 5) == ["日本", "語で", "す"]
}

test "the page only scrolls when the cursor leaves it" {
  var letter = Letter.new("a\nb\nc\nd\ne")
  var page = page_for(letter, 10, 3)
  for expected in ["cde", "cde", "bcd", "abc", "abc"] {
    letter.move_to(page.position_at(letter.text, letter.cursor, -1, 0))
    page.fit(letter.text, letter.cursor, 10, 3)
    expect page.lines(letter).join("") == expected
  }
}

test "the end of a wrapped row is before its space" {
  var letter = Letter.new("one two three")
  letter.move_to(0)
  page = page_for(letter, 9, 5)
  expect page.position_at(letter.text, letter.cursor, 0, 99) == 7
    and page.position_at(letter.text, letter.cursor, 1, 99) == 13
}

table Piece | text: Str {
  letter    | "a"
  word      | "word"
  space     | " "
  tab       | "\t"
  wide      | "日"
  accented  | "e\u{301}"
  new_line  | "\n"
  cr_lf     | "\r\n"
  control   | "\x07"
}

test "every character is on one row, and the cursor is on the screen" (
  pieces: List<Piece>,
  steps_back: u8,
  spare_width: u8,
) {
  var letter = Letter.new(pieces.map(piece => piece.text).join(""))
  for _ in 0..steps_back % 20 { letter.move_to(letter.one_left()) }
  columns = 6 + Int(spare_width) % 10

  whole = page_for(letter, columns, letter.text.size + 1)
  expect whole.lines(letter).join("") == letter.text.replace("\r\n", "").replace("\n", "")
  expect whole.lines(letter).all(line => width_of(line) < columns)

  page = page_for(letter, columns, 3)
  rows = page.visible_rows(letter.text, letter.cursor)
  row = rows.spans[rows.cursor_row]
  expect rows.spans.size <= 3 and row.start <= letter.cursor <= row.end
  expect page.position_at(
    letter.text,
    letter.cursor,
    0,
    page.cursor_column(letter.text, letter.cursor),
  ) == letter.cursor
}
