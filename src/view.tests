// A Session runs the view with no terminal.
const up = "\x1b[A"
const left = "\x1b[D"
const backspace = "\x7f"

type Desk { app: App, session: ui.Session }

fn Desk.new(text: Str = "") -> Desk {
  Desk { app: App.new(text), session: ui.Session.new((60, 16)) }
}

fn Desk.press(edit self, keys: Str) -> ignorable Frame {
  @session.send_keys(keys)
  @session.render((edit provider) => with ui.View = edit provider { show(edit @app) })
}

test "what's typed appears on the screen" {
  var desk = Desk.new()
  frame = desk.press("Dear Sr{left}i\x1b[C,,{backspace}\rHello")
  expect frame.text().starts_with("Dear Sir,\nHello\n")
}

test "Up keeps its column across a short row" {
  var desk = Desk.new("a long row\nab\nlast row")
  expect desk.press(up).cursor == (2, 1)
  expect desk.press(up).cursor == (8, 0)
}

test "a long letter scrolls, and Ctrl-Home goes back to its start" {
  var desk = Desk.new("first\n" + "more\n".repeat(50))
  expect not desk.press("").text().contains("first")
  expect desk.press("\x1b[1;5H").text().starts_with("first")
}
