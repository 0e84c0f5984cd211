import random
import ./fixtures { height_at }
import ./landscape
import ./terrain { Heading, rows }

const middle = Cell { x: 30, y: 20 }

test "a ridge casts a shadow as long as its height and the elevation give" {
  var ground = Terrain.level(0)
  for y in 0..rows { ground.set(Cell { x: 40, y }, 500) }

  // At 3 degrees a line climbs 52.4 m in a kilometer, so it clears the ridge from 9.5 km away.
  for x in 0..columns {
    expect is_in_view(ground, Cell { x, y: 20 }, Direction.toward(90.0, 3.0)) == not 31 <= x < 40
  }
}

test "a ridge is just as high when a line crosses it at a slant" {
  var ground = Terrain.level(0)
  for x in 0..columns { ground.set(Cell { x, y: 16 }, 400) }

  // The line needs 7.6 km to clear the ridge, which it has from 58.2 degrees off north.
  for bearing in -70..=70 {
    expect is_in_view(ground, middle, Direction.toward(F64(bearing), 3.0)) == (bearing.abs() > 58)
  }
}

test "a peak hides only the part of the sky that it stands in" {
  (heading, bearing) = each((Heading.north, 0), (:east, 90), (:south, 180), (:west, 270))
  var ground = Terrain.level(0)
  ground.set(Cell { x: middle.x + 5 * heading.dx, y: middle.y + 5 * heading.dy }, 1000)
  for looking in 0..360 by 15 {
    expect is_in_view(ground, middle, Direction.toward(F64(looking), 3.0)) == (looking != bearing)
  }
}

test "a peak on the far edge still casts its shadow, and a line that grazes it gets past" {
  var ground = Terrain.level(0)
  east = Direction { dx: scale, dy: 0, rise: 10 * scale }
  ground.set(Cell { x: 59, y: 0 }, 592)
  expect is_in_view(ground, Cell { x: 0, y: 0 }, east)
  ground.set(Cell { x: 59, y: 0 }, 593)
  expect not is_in_view(ground, Cell { x: 0, y: 0 }, east)
}

// How many meters the ground stands above the line at its worst, by plain trigonometry.
fn worst_overlap(ground: Terrain, from: Cell, bearing: F64, elevation: F64) -> F64 {
  (east, north) = (bearing.to_radians().sin(), bearing.to_radians().cos())
  var worst = -1000.0
  for km in [east, north].flat_map(pace => List.filled_by(columns, i => F64(i + 1) / pace.abs())) {
    (x, y) = (F64(from.x) + km * east, F64(from.y) - km * north)
    if not (0.0 <= x <= 59.0 and 0.0 <= y <= 39.0) { continue }
    line = F64(ground.at(from)) + 2.0 + 1000.0 * km * elevation.to_radians().tan()
    worst = max(worst, height_at(ground, x, y) - line)
  }

  worst
}

test "sight lines agree with trigonometry, except where they graze the ground" {
  var rng = random.new(each(0..4))
  ground = landscape.generate(edit rng).ground
  for _ in 0..2000 {
    from = Cell { x: rng.between(1, 58), y: rng.between(1, 38) }
    (bearing, elevation) = (360.0 * rng.float(), 1.0 + 5.0 * rng.float())
    overlap = worst_overlap(ground, from, bearing, elevation)

    // A direction is rounded to 1/256 of a cell, which moves a long line by a few meters of height.
    if overlap.abs() > 10.0 {
      expect is_in_view(ground, from, Direction.toward(bearing, elevation)) == (overlap < 0.0)
    }
  }
}
