// A Session runs the view with no terminal.
import extra/tui { Frame }

const left = "\x1b[D"
const backspace = "\x7f"

type Desk { app: App, session: ui.Session }

fn Desk.new(text: Str = "") -> Desk {
  Desk { app: App.new(text), session: ui.Session.new((60, 16)) }
}

fn Desk.press(edit self, keys: Str) -> ignorable Frame {
  @session.send_keys(keys)
  @session.render((edit provider) => with ui.View = edit provider { show(edit @app) })
}

test "what's typed appears on the screen" {
  var desk = Desk.new()
  frame = desk.press("Dear Sr{left}i\x1b[C,,{backspace}\rHello")
  expect frame.text().starts_with("Dear Sir,\nHello\n")
}
