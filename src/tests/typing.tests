// Typing and moving about the letter. src/letter.tests and src/page.tests have the finer points of
// editing and wrapping.
import server/scenarios { read_file, write_file }
import ./helpers/desk { Desk }
import ./helpers/key_codes { backspace, left, letter_start, page_down, page_up, right, up }
import ./helpers/machine { finish, on_machine, press, screen, start_editor }
import ./helpers/samples { few_words }

test "what's typed appears on the screen" {
  var desk = Desk.new(list: few_words)
  frame = desk.press("Dear Sr{left}i{right},,{backspace}\rHello")
  expect frame.text().starts_with("Dear Sir,\nHello\n")
}

test "Up keeps its column across a short row" {
  var desk = Desk.new("a long row\nab\nlast row", list: few_words)
  expect desk.press(up).cursor == (2, 1)
  expect desk.press(up).cursor == (8, 0)
}

test "a long letter scrolls, and Ctrl-Home goes back to its start" {
  var desk = Desk.new("first\n" + "more\n".repeat(50), list: few_words)
  expect not desk.press("").text().contains("first")
  expect desk.press(letter_start).text().starts_with("first")
}

test "the hints fit in 80 columns" with scenarios {
  on_machine(() => {
    hints = screen(start_editor())
      .lines()
      .first_where(line => line.contains("Tab"))
      .map(line => copy line)
    expect hints is some(line)
      and line.ends_with("quit")
      and ["Ctrl-Z undo", "Ctrl-Y redo"].all(hint => line.contains(hint))
  })
}

test "Page Down and Page Up move by the rows that are shown, and keep the column" with scenarios {
  on_machine(() => {
    lines = List.filled_by(60, at => "row {at + 1}")
    write_file("letter", lines.join("\n"))
    editor = start_editor()
    press(editor, "{letter_start}{right}{right}{page_down}x", "roxw 23")
    finish(editor, page_up.repeat(each(1, 2)) + "|")
    expect read_file("letter")
      == lines.join("\n").replace("row 23", "roxw 23").replace("row 1\n", "row| 1\n")
  })
}
