// What the screen shows, and what each key does.
import extra/term_ui as ui
import extra/tui { Key }
import ./app { App }
import ./dialogs
import ./map_view
import ./sidebar
import ./terrain { Heading }

const sidebar_width = 25

// This runs again after every key, so the state changes only inside a handler.
pub fn show(edit app: App, save_file: Path) {
  ui.row(height: :fill, gap: 1, () => {
    ui.canvas((edit frame) => map_view.draw(edit frame, app.trek))
    ui.column(width: :fixed(sidebar_width), () => sidebar.show(app.trek))
  })

  ui.label(app.message)
  if pressed_heading() is some(heading) { app.act(:walk(heading)) }
  if ui.is_pressed(:char(' ')) { app.act(:rest) }
  if ui.is_pressed(:char('d')) { app.act(:drill) }
  if ui.is_pressed(:char('t')) { app.transmit(save_file) }
  if ui.is_pressed(:char('q')) { ui.quit() }
  if app.dialog is some(dialog) { dialogs.show(edit app, dialog) }
}

table heading_keys(heading: Heading) -> (Key, Char) {
  :north => (:up, 'k')
  :east  => (:right, 'l')
  :south => (:down, 'j')
  :west  => (:left, 'h')
}

fn pressed_heading() -> Heading? {
  for heading in Heading.all {
    (arrow, letter) = heading_keys(heading)
    if ui.is_pressed(arrow) or ui.is_pressed(:char(letter)) { return heading }
  }

  none
}
