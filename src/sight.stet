// Sight lines over the terrain. They use whole numbers, so that they can be proved exact.
//
// The ground slopes evenly from each cell to its four neighbors. A line is compared with one of
// those slopes wherever it crosses a row or a column of cells.
import ./terrain { Cell, Height, Terrain, cell_at, cell_count, columns, rows }

// An angle is rounded to these fractions of a cell, and of a meter.
pub const scale = 256

// The surveyor's solar panel and antenna are this many meters above the ground.
const mast_height = 2

pub type Stride = Int where -scale <= it <= scale
pub type Rise = Int where -1_000_000 <= it <= 1_000_000

// The line climbs `rise` meters in going `dx` cells east and `dy` south.
pub data Direction { dx: Stride, dy: Stride, rise: Rise }

// The bearing is clockwise from north, and the elevation above level. Both are in degrees.
pub fn Direction.toward(bearing: F64, elevation: F64) -> Direction {
  east = bearing.to_radians().sin()
  south = -bearing.to_radians().cos()
  step_km = 1.0 / max(east.abs(), south.abs())
  Direction {
    dx: scaled(east * step_km),
    dy: scaled(south * step_km),
    rise: scaled(elevation.to_radians().tan() * step_km * 1000.0),
  }
}

fn scaled(amount: F64) -> Int {
  (amount * F64(scale)).round().to_int() else panic("an angle isn't finite")
}

// Whether something in the sky can be seen from a cell.
pub fn is_in_view(ground: Terrain, from: Cell, direction: Direction) -> Bool {
  // It's hidden exactly when the line passes under a cell, or under the slope between two.
  claim result == every cell: Cell, axis: Axis {
    not Line { from, eye: ground.at(from) + 2, direction }.passes_under(ground, axis, cell)
  }

  line = Line { from, eye: ground.at(from) + mast_height, direction }
  line.clears(ground, :column, columns) and line.clears(ground, :row, rows)
}

// This looks only where the line crosses its longer axis, so it misses the fringes of some shadows.
pub fn is_plainly_hidden(ground: Terrain, from: Cell, direction: Direction) -> Bool {
  line = Line { from, eye: ground.at(from) + mast_height, direction }
  axis = if direction.dx.abs() >= direction.dy.abs() { Axis.column } else { Axis.row }
  not line.clears(ground, axis, columns)
}

// Whether the ground at `to` can be seen from `lift` meters above `from`.
pub fn can_see(ground: Terrain, from: Cell, lift: Height, to: Cell) -> Bool {
  (dx, dy, eye) = (to.x - from.x, to.y - from.y, ground.at(from) + lift)
  line = Line { from, eye, direction: Direction { dx, dy, rise: ground.at(to) - eye } }
  line.clears(ground, :column, dx.abs()) and line.clears(ground, :row, dy.abs())
}

// The height in meters that a line starts at.
type Eye = Int where 0 <= it <= 2 * terrain.max_height

type Line { from: Cell, eye: Eye, direction: Direction }
type Axis = column | row
type Distance = Int where 0 <= it <= columns

// Whether it gets over each column, or each row, that's less than `reach` ahead.
inline fn Line.clears(self, ground: Terrain, axis: Axis, reach: Distance) -> Bool {
  claim result == every cell: Cell {
    not (0 < @offset(axis, cell).0 < reach and @passes_under(ground, axis, cell))
  }

  for ahead in 1..reach {
    if @obstacle(ground, axis, ahead) is not none { return false }
  }

  true
}

// The cell whose slope stands above the line, in the column or the row that's so far ahead. Outside
// the survey area the ground falls away, and blocks nothing.
inline fn Line.obstacle(self, ground: Terrain, axis: Axis, ahead: Distance) -> Cell? {
  require ahead > 0
  claim if result is some(cell) {
    @offset(axis, cell).0 == ahead and @passes_under(ground, axis, cell)
  }

  claim if result is none {
    every cell: Cell {
      not (@offset(axis, cell).0 == ahead and @passes_under(ground, axis, cell))
    }
  }

  Direction { dx, dy, rise } = @direction
  (onward, sideways) = if axis == :column { (dx, dy) } else { (dy, dx) }
  run = onward.abs()
  if run == 0 { return none }

  // The line passes `share / run` of the way from one cell to the next.
  forward = if onward < 0 { -ahead } else { ahead }
  aside = (ahead * sideways).floor_div(run)
  share = ahead * sideways - aside * run
  prove every other: Int {
    (0 <= excess(ahead, sideways, other, run) < run) == (other == aside)
  }

  prove share == excess(ahead, sideways, aside, run)
  near = axis.cell(@from, forward, aside) else return none
  far = axis.cell(@from, forward, if share == 0 { aside } else { aside + 1 }) else return none
  height = (ground.at(near) - @eye) * (run - share) + (ground.at(far) - @eye) * share
  prove height == blend(ground.at(near) - @eye, ground.at(far) - @eye, share, run)
  if height > ahead * rise { near } else { none }
}

fn Axis.cell(self, from: Cell, forward: Int, aside: Int) -> Cell? {
  match self {
    :column => cell_at(from.x + forward, from.y + aside)
    :row => cell_at(from.x + aside, from.y + forward)
  }
}

// Whether the line passes under the slope from this cell to the next one in its column, or its row.
spec fn Line.passes_under(self, ground: Terrain, axis: Axis, cell: Cell) -> Bool {
  Direction { dx, dy, rise } = @direction
  (run, sideways, is_last, stride) = match axis {
    :column => (dx.abs(), dy, cell.y == 39, 60)
    :row => (dy.abs(), dx, cell.x == 59, 1)
  }

  (ahead, aside) = @offset(axis, cell)
  along = excess(ahead, sideways, aside, run)
  if ahead <= 0 or not 0 <= along < run or (is_last and along > 0) { return false }

  at = cell.y * 60 + cell.x
  far = if along == 0 { at } else { at + stride }
  blend(ground.heights[at] - @eye, ground.heights[far] - @eye, along, run) > ahead * rise
}

// How far a cell lies ahead of the line's start, and to one side.
spec fn Line.offset(self, axis: Axis, cell: Cell) -> (Int, Int) {
  (east, south) = (cell.x - @from.x, cell.y - @from.y)
  match axis {
    :column => (if @direction.dx < 0 { -east } else { east }, south)
    :row => (if @direction.dy < 0 { -south } else { south }, east)
  }
}

// These two are opaque, to keep their products out of the prover's way.
spec fn excess(ahead: Int, sideways: Int, aside: Int, run: Int) -> Int {
  opaque
  ahead * sideways - aside * run
}

spec fn blend(near: Int, far: Int, along: Int, run: Int) -> Int {
  opaque
  near * (run - along) + far * along
}

// Nothing ever hides the sky from the highest ground.
pub proof fn summit_sees_all(ground: Terrain, summit: Cell, direction: Direction) {
  require ground.is_summit(summit) and direction.rise >= 0

  claim is_in_view(ground, summit, direction)
}

// What can be seen from a cell can still be seen if the ground around it is lowered.
pub proof fn lowering_hides_nothing(low: Terrain, high: Terrain, from: Cell, direction: Direction) {
  require low.at(from) == high.at(from)
  require every i in 0..cell_count { low.heights[i] <= high.heights[i] }

  claim if is_in_view(high, from, direction) { is_in_view(low, from, direction) }

  line = Line { from, eye: low.at(from) + 2, direction }
  prove every cell: Cell, axis: Axis {
    if line.passes_under(low, axis, cell) { line.passes_under(high, axis, cell) }
  }
}
