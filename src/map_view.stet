// Draws the ground from above. A cell is two characters wide, so that it looks square.
import extra/tui { Frame, Style }
import ./palette
import ./sky { Body, Turn }
import ./terrain { Cell, Terrain, cell_at, columns, rows }

// The part of the survey area that's on the screen, in cells.
type Window { left: Int, top: Int, width: Int, height: Int }

fn Window.around(focus: Cell, frame: Frame) -> Window {
  width = frame.columns / 2
  Window {
    left: first_shown(focus.x, width, columns),
    top: first_shown(focus.y, frame.rows, rows),
    width,
    height: frame.rows,
  }
}

// Keeps the focus in the middle until the window meets an edge. If all the cells fit, it centers
// them.
fn first_shown(focus: Int, shown: Int, total: Int) -> Int {
  if shown >= total { (total - shown) / 2 } else { (focus - shown / 2).clamp(0, total - shown) }
}

fn Window.put(self, edit frame: Frame, cell: Cell, glyphs: Str, style: Style) {
  frame.put(2 * (cell.x - @left), cell.y - @top, glyphs, style)
}

pub fn draw(edit frame: Frame, ground: Terrain, position: Cell, turn: Turn) {
  window = Window.around(position, frame)
  for y in window.top..window.top + window.height {
    for x in window.left..window.left + window.width {
      cell = cell_at(x, y) else continue
      has_sun = Body.sun.is_in_view(ground, cell, turn)
      has_earth = Body.earth.is_in_view(ground, cell, turn)
      tile = palette.ground(has_sun, has_earth, ground.at(cell))
      window.put(edit frame, cell, tile.glyphs, tile.style)
    }
  }

  window.put(edit frame, position, "@ ", Style { color: :white, background: :red, bold: true })
}
