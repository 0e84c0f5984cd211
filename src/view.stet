// What the screen shows, and what each key does.
import extra/term_ui as ui
import extra/tui { Key }
import ./app { App }
import ./map_view
import ./terrain { Heading }

// This runs again after every key, so the state changes only inside a handler.
pub fn show(edit app: App) {
  ui.canvas((edit frame) => map_view.draw(edit frame, app.ground, app.position, app.turn))
  ui.label("Height {app.ground.at(app.position)} m")
  if pressed_heading() is some(heading) { app.walk(heading) }
  if ui.is_pressed(:char(' ')) { app.rest() }
  if ui.is_pressed(:char('q')) { ui.quit() }
}

table heading_keys(heading: Heading) -> (Key, Char) {
  :north => (:up, 'k')
  :east  => (:right, 'l')
  :south => (:down, 'j')
  :west  => (:left, 'h')
}

fn pressed_heading() -> Heading? {
  for heading in Heading.all {
    (arrow, letter) = heading_keys(heading)
    if ui.is_pressed(arrow) or ui.is_pressed(:char(letter)) { return heading }
  }

  none
}
