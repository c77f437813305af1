// Typing and moving about the letter. src/letter.tests and src/page.tests have the finer points of
// editing and wrapping.
import server/scenarios
import ./helpers/desk { Desk }
import ./helpers/key_codes { backspace, left, letter_start, right, up }
import ./helpers/machine { on_machine, screen, start_editor }
import ./helpers/samples { few_words }

test "what's typed appears on the screen" {
  var desk = Desk.new(list: few_words)
  frame = desk.press("Dear Sr{left}i{right},,{backspace}\rHello")
  expect frame.text().starts_with("Dear Sir,\nHello\n")
}

test "Up keeps its column across a short row" {
  var desk = Desk.new("a long row\nab\nlast row", list: few_words)
  expect desk.press(up).cursor == (2, 1)
  expect desk.press(up).cursor == (8, 0)
}

test "a long letter scrolls, and Ctrl-Home goes back to its start" {
  var desk = Desk.new("first\n" + "more\n".repeat(50), list: few_words)
  expect not desk.press("").text().contains("first")
  expect desk.press(letter_start).text().starts_with("first")
}

test "the hints fit in 80 columns" with scenarios {
  on_machine(() => {
    hints = screen(start_editor())
      .lines()
      .first_where(line => line.contains("Tab"))
      .map(line => copy line)
    expect hints is some(line)
      and line.ends_with("quit")
      and ["Ctrl-Z undo", "Ctrl-Y redo"].all(hint => line.contains(hint))
  })
}
