// A Session runs the view with no terminal.

const up = "\x1b[A"

// Types the keys, and returns the text on the screen.
fn press(edit state: App, keys: Str, size: (Int, Int) = (80, 24)) -> Text {
  var session = ui.Session.new(size)
  session.send_keys(keys, uses_alt: false)
  session.render((edit provider) => with ui.View = edit provider { show(edit state) }).text()
}

test "arrows and letters both walk" {
  var state = App.new(1)
  start = state.position
  expect press(edit state, "{up}kl").contains("@")
  expect state.position == terrain.Cell { x: start.x + 1, y: start.y - 2 }
}

test "shadows move while she rests" {
  var state = App.new(1)
  before = press(edit state, "")
  expect press(edit state, "    ") != before and state.turn == 4
}
