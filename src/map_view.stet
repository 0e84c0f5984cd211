// Draws the ground from above. A cell is two characters wide, so that it looks square.
import extra/tui { Frame }
import ./app { Query }
import ./expedition { Expedition }
import ./forecast { Outlook }
import ./palette { Tile }
import ./projection { Knowledge, Projection }
import ./sky { Body, Turn }
import ./terrain { Cell, cell_at, columns, rows }

// The part of the survey area that's on the screen, in cells.
type Window { left: Int, top: Int, width: Int, height: Int }

fn Window.around(focus: Cell, frame: Frame) -> Window {
  width = frame.columns / 2
  Window {
    left: first_shown(focus.x, width, columns),
    top: first_shown(focus.y, frame.rows, rows),
    width,
    height: frame.rows,
  }
}

// Keeps the focus in the middle until the window meets an edge. If all the cells fit, it centers
// them.
fn first_shown(focus: Int, shown: Int, total: Int) -> Int {
  if shown >= total { (total - shown) / 2 } else { (focus - shown / 2).clamp(0, total - shown) }
}

// A site that's out of the window is pointed to from the window's edge.
fn Window.nearest_shown(self, cell: Cell) -> Cell {
  Cell { x: cell.x.clamp(@left, @left + @width - 1), y: cell.y.clamp(@top, @top + @height - 1) }
}

fn Window.put(self, edit frame: Frame, cell: Cell, tile: Tile) {
  frame.put(2 * (cell.x - @left), cell.y - @top, tile.glyphs, tile.style)
}

// This has its own name so that a claim can tell the ground from the markers on it.
fn Window.put_ground(self, edit frame: Frame, cell: Cell, tile: Tile) {
  @put(edit frame, cell, tile)
}

// Shows the light that really falls on the mapped ground now.
pub fn draw_live(edit frame: Frame, trek: Expedition) {
  claim before Window.put_ground(_, _, cell, tile) { tile.glyphs == live_glyphs(trek, cell) }

  draw(edit frame, trek, none, [], cell => {
    height = trek.chart.at(cell) else return palette.unmapped
    has_sun = Body.sun.is_in_view(trek.world.ground, cell, trek.turn)
    has_earth = Body.earth.is_in_view(trek.world.ground, cell, trek.turn)
    palette.ground(has_sun, has_earth, height)
  })
}

spec fn live_glyphs(trek: Expedition, cell: Cell) -> Str {
  if trek.chart.at(cell) is none { return "░░" }
  has_sun = Body.sun.is_in_view(trek.world.ground, cell, trek.turn)
  has_earth = Body.earth.is_in_view(trek.world.ground, cell, trek.turn)
  match (has_sun, has_earth) {
    (true, true) => ".'"
    (true, false) => ". "
    (false, true) => " '"
    (false, false) => "  "
  }
}

pub fn draw_forecast(edit frame: Frame, trek: Expedition, known: Knowledge, query: Query) {
  // Each cell has its own forecast, for the body and the turn that she asked about.
  claim before Window.put_ground(_, _, cell, tile) {
    asked = query.body.direction(trek.turn + query.turns_ahead)
    tile.glyphs == forecast_glyphs(query.body, known.outlooks.outlook(cell, asked))
  }

  turn = trek.turn + query.turns_ahead
  draw(edit frame, trek, query.cursor, [], cell => forecast_tile(known, query.body, cell, turn))
}

pub fn draw_plan(
  edit frame: Frame,
  trek: Expedition,
  known: Knowledge,
  way: Projection,
  body: Body,
) {
  // Each cell has its own forecast, for the plan's last turn.
  claim before Window.put_ground(_, _, cell, tile) {
    at_end = body.direction(way.end().turn)
    tile.glyphs == forecast_glyphs(body, known.outlooks.outlook(cell, at_end))
  }

  end = way.end()
  route = way.waypoints.map(point => point.cell)
  draw(edit frame, trek, end.cell, route, cell => forecast_tile(known, body, cell, end.turn))
}

fn forecast_tile(known: Knowledge, body: Body, cell: Cell, turn: Turn) -> Tile {
  outlook = known.outlook(body, cell, turn) else return palette.unmapped
  height = known.chart.at(cell) else return palette.unmapped
  palette.forecast_ground(body, outlook, height)
}

spec fn forecast_glyphs(body: Body, outlook: Outlook?) -> Str {
  match outlook {
    some(:clear) => if body == :sun { ". " } else { " '" }
    some(:blocked) => "  "
    some(:uncertain) => "? "
    none => "░░"
  }
}

fn draw(
  edit frame: Frame,
  trek: Expedition,
  cursor: Cell?,
  route: [Cell],
  ground_tile: fn(Cell) -> Tile,
) {
  if frame.columns < 2 or frame.rows == 0 { return }
  window = Window.around(cursor else trek.position, frame)
  for y in window.top..window.top + window.height {
    for x in window.left..window.left + window.width {
      if cell_at(x, y) is some(cell) { window.put_ground(edit frame, cell, ground_tile(cell)) }
    }
  }

  for cell in route { window.put(edit frame, cell, palette.route) }
  window.put(edit frame, trek.world.lander, palette.lander)
  for i, site in trek.world.sites {
    sample = trek.samples[i]
    cell = if sample == :in_ground { window.nearest_shown(site.cell) } else { site.cell }
    tile = palette.site(i, site.material, sample)
    window.put(edit frame, cell, if cell == site.cell { tile } else { tile.as_pointer() })
  }

  window.put(edit frame, trek.position, palette.surveyor)
  if cursor is some(cell) { window.put(edit frame, cell, palette.cursor) }
}
