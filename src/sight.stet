// Sight lines over the terrain. They use whole numbers, so that they can be proved exact.
//
// A line advances in steps, each of which takes it to the next row or column of cells. There it
// passes between two neighboring cells, and the ground slopes evenly from one to the other.
import ./terrain { Cell, Height, Terrain, cell_at, cell_count, columns }

// Positions are in these fractions of a cell, and heights in these fractions of a meter.
pub const scale = 256

// The surveyor's solar panel and antenna are this many meters above the ground.
const mast_height = 2

pub type Stride = Int where -scale <= it <= scale
pub type Rise = Int where -1_000_000 <= it <= 1_000_000

// How far a line moves and climbs in one step.
pub data Direction { dx: Stride, dy: Stride, rise: Rise }
  where dx.abs() == scale or dy.abs() == scale

// The bearing is clockwise from north, and the elevation above level. Both are in degrees.
pub fn Direction.toward(bearing: F64, elevation: F64) -> Direction {
  east = bearing.to_radians().sin()
  south = -bearing.to_radians().cos()
  step_km = 1.0 / max(east.abs(), south.abs())
  Direction {
    dx: scaled(east * step_km),
    dy: scaled(south * step_km),
    rise: scaled(elevation.to_radians().tan() * step_km * 1000.0),
  }
}

fn scaled(amount: F64) -> Int {
  (amount * F64(scale)).round().to_int() else panic("an angle isn't finite")
}

// Whether something in the sky can be seen from a cell.
pub fn is_in_view(ground: Terrain, from: Cell, direction: Direction) -> Bool {
  // It's hidden exactly when the line passes under a cell, or under the slope between two.
  claim result == every cell: Cell { not stands_above(ground, from, direction, cell) }

  eye = ground.at(from) + mast_height
  for step in 1..columns {
    if is_blocked(ground, from, eye, direction, step) { return false }
  }

  true
}

// Whether the ground at `to` can be seen from `lift` meters above `from`.
pub fn can_see(ground: Terrain, from: Cell, lift: Height, to: Cell) -> Bool {
  steps = max((to.x - from.x).abs(), (to.y - from.y).abs())
  if steps == 0 { return true }

  eye = ground.at(from) + lift
  direction = Direction {
    dx: (to.x - from.x) * scale / steps,
    dy: (to.y - from.y) * scale / steps,
    rise: (ground.at(to) - eye) * scale / steps,
  }

  for step in 1..steps {
    if is_blocked(ground, from, eye, direction, step) { return false }
  }

  true
}

// Whether the line passes under the slope from this cell to the next one south, or east.
spec fn stands_above(ground: Terrain, from: Cell, direction: Direction, cell: Cell) -> Bool {
  Direction { dx, dy, rise } = direction
  (x, y, at) = (cell.x - from.x, cell.y - from.y, cell.y * 60 + cell.x)
  eye = ground.heights[from.y * 60 + from.x] + 2
  here = ground.heights[at] - eye
  south: Int? = if cell.y < 39 { ground.heights[at + 60] - eye } else { none }
  east: Int? = if cell.x < 59 { ground.heights[at + 1] - eye } else { none }
  passes_under(dx, dy, rise, x, y, here, south) or passes_under(dy, dx, rise, y, x, here, east)
}

// The line runs from the origin through (du, dv, rise), and the slope from (u, v, near) to
// (u, v + 1, far). At the edge there's no far end, and just the near one counts.
spec fn passes_under(du: Int, dv: Int, rise: Int, u: Int, v: Int, near: Int, far: Int?) -> Bool {
  (run, ahead) = if du < 0 { (-du, -u) } else { (du, u) }
  along = ahead * dv - v * run  // The line meets the slope `along / run` of the way to its far end.
  ahead > 0
    and 0 <= along < run
    and (along == 0 or far is not none)
    and near * (run - along) + (far else 0) * along > ahead * rise
}

type Step = Int where 1 <= it < columns

// `eye` is the height in meters that the line starts at. Outside the survey area the ground falls
// away, and blocks nothing.
fn is_blocked(ground: Terrain, from: Cell, eye: Int, direction: Direction, step: Step) -> Bool {
  x = from.x * scale + step * direction.dx
  y = from.y * scale + step * direction.dy
  before = cell_at(x.floor_div(scale), y.floor_div(scale)) else return false
  after = cell_at(x.ceil_div(scale), y.ceil_div(scale)) else return false
  share = max(x % scale, y % scale)  // One of the two is 0.
  height = ground.at(before) * (scale - share) + ground.at(after) * share
  height > eye * scale + step * direction.rise
}

// Nothing ever hides the sky from the highest ground.
pub proof fn summit_sees_all(ground: Terrain, summit: Cell, direction: Direction) {
  require ground.is_summit(summit) and direction.rise >= 0

  claim is_in_view(ground, summit, direction)
}

// What can be seen from a cell can still be seen if the ground around it is lowered.
pub proof fn lowering_hides_nothing(low: Terrain, high: Terrain, from: Cell, direction: Direction) {
  require low.at(from) == high.at(from)
  require every i in 0..cell_count { low.heights[i] <= high.heights[i] }

  claim if is_in_view(high, from, direction) { is_in_view(low, from, direction) }
}
