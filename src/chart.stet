// The ground that the surveyor has mapped.
import bytes { Bytes }
import ./sight
import ./terrain { Cell, Height, Terrain, cell_count, cells }

// She maps all the ground within the first distance, and what her camera sees within the second.
// Both are in kilometers.
const near_range = 3
const far_range = 18

// The camera hops this many meters above her.
const camera_height = 400

pub type Chart { pub readonly heights: List<Height?> } where heights.size == cell_count

pub Chart is Bytes

pub fn Chart.blank() -> Chart {
  claim every height in result.heights { height is none }

  Chart { heights: List.filled(cell_count, none) }
}

// Returns none if the cell isn't mapped.
pub fn Chart.at(self, cell: Cell) -> Height? { @heights[cell.index()] }

pub fn Chart.mapped_count(self) -> Size { @heights.count(height => height is not none) }

// Whether the ground could be this, for all that she knows.
pub fn Chart.fits(self, ground: Terrain) -> Bool {
  claim result
    == every i in 0..cell_count { @heights[i] is none or @heights[i] == ground.heights[i] }

  for i, height in @heights {
    if height is not none and height != ground.heights[i] { return false }
  }

  true
}

// Whether this has all the ground that the earlier chart has.
pub spec fn Chart.extends(self, earlier: Chart) -> Bool {
  every i, height in earlier.heights { height is none or @heights[i] == height }
}

// Whether this has all the ground that she can map from there.
pub spec fn Chart.covers(self, ground: Terrain, from: Cell) -> Bool {
  every i in 0..cell_count {
    @heights[i] is not none or not is_in_range(ground, from, cells[i])
  }
}

pub fn Chart.survey(edit self, ground: Terrain, from: Cell) {
  claim never panics

  // What she maps is true, and she forgets nothing.
  claim every i in 0..cell_count {
    @heights[i] == (old @heights)[i] or @heights[i] == ground.heights[i]
  }

  // What she maps depends only on where she stands, so a second survey from there adds nothing.
  claim @covers(ground, from)
  claim if (old self).covers(ground, from) { self == old self }

  for i in 0..cell_count {
    if @heights[i] is none and is_in_range(ground, from, cells[i]) {
      @heights[i] = ground.heights[i]
    }
  }
}

fn is_in_range(ground: Terrain, from: Cell, to: Cell) -> Bool {
  distance = from.distance(to)
  distance <= F64(near_range)
    or (distance <= F64(far_range) and sight.can_see(ground, from, camera_height, to))
}

test "she maps what's in sight, and not what's behind a ridge or far away" {
  var ground = Terrain.level(100), map = Chart.blank()
  for y in 0..terrain.rows { ground.set(Cell { x: 31, y }, 1500) }
  map.survey(ground, Cell { x: 30, y: 20 })

  expect map.fits(ground) and not map.fits(Terrain.level(100))
  for x in 0..terrain.columns {
    expect map.at(Cell { x, y: 20 })
      == if x == 31 { 1500 } else if 12 <= x <= 33 { 100 } else { none }
  }
}
