import random
import ./fixtures { height_at }
import ./landscape

fn squared_distance(a: Cell, b: Cell) -> Int { (a.x - b.x).pow(2) + (a.y - b.y).pow(2) }

test "she maps exactly 18 km around her on a plain, and 3 km from the bottom of a shaft" {
  from = each(Cell { x: 30, y: 20 }, Cell { x: 0, y: 39 })
  (depth, range) = each((0, 18), (2000, 3))
  var ground = Terrain.level(2000), map = Chart.blank()
  ground.set(from, 2000 - depth)
  map.survey(ground, from)
  for cell in cells {
    expect (map.at(cell) is not none) == (squared_distance(from, cell) <= range * range)
  }
}

// How many meters the ground stands above the camera's line at its worst, in floating point.
fn worst_overlap(ground: Terrain, from: Cell, to: Cell) -> F64 {
  spans = [(to.x - from.x).abs(), (to.y - from.y).abs()]
  var worst = -1000.0
  for share in spans.flat_map(span => List.filled_by(span, i => F64(i) / F64(span))) {
    (x, y) = (F64(from.x) + share * F64(to.x - from.x), F64(from.y) + share * F64(to.y - from.y))
    line = (1.0 - share) * F64(ground.at(from) + 400) + share * F64(ground.at(to))
    worst = max(worst, height_at(ground, x, y) - line)
  }

  worst
}

test "among hills she maps what's in sight from 400 m up, except where the line grazes them" {
  var rng = random.new(each(0..3)), map = Chart.blank()
  ground = landscape.generate(edit rng).ground
  from = Cell { x: 20, y: 15 }
  map.survey(ground, from)

  in_range = cells.filter(cell => 3 * 3 < squared_distance(from, cell) <= 18 * 18)
  expect 50 < in_range.count(cell => map.at(cell) is none) < in_range.size - 50
  for cell in in_range {
    overlap = worst_overlap(ground, from, cell)
    if overlap.abs() > 0.001 { expect (map.at(cell) is none) == (overlap > 0.0) }
  }
}
