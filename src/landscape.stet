// Generates polar ground: rolling hills and ridges, a summit in the middle, and craters around it.
import math { tau }
import random { Rng }
import ./terrain { Cell, Terrain, cells, columns, max_height, rows }

const deep_crater_count = 5
const small_crater_count = 14

// The hills rise and fall around this height, in meters.
const plain_height = 1320.0

pub data Landscape {
  ground: Terrain,
  // No ground is higher than this.
  summit: Cell,
  // The middle of each deep crater.
  crater_floors: List<Cell>,
}

// The radius is in kilometers, and the depth in meters.
type Crater { center: Cell, radius: F64, depth: F64 }

pub fn generate(edit rng: Rng) -> Landscape {
  summit = Cell { x: columns / 2 + rng.between(-3, 3), y: rows / 2 + rng.between(-2, 2) }
  deep = deep_craters(edit rng)
  craters = deep + List.filled_by(small_crater_count, _ => small_crater(edit rng))
  hills = noise(edit rng, spacing: 11)
  ridges = noise(edit rng, spacing: 7)
  rubble = noise(edit rng, spacing: 3)

  var ground = Terrain.level(0)
  for i, cell in cells {
    relief = 340.0 * hills[i] + 480.0 * (0.4 - ridges[i].abs()) + 45.0 * rubble[i]
    cratered = plain_height + relief + craters.sum(crater => crater.relief_at(cell))
    peak_share = (-cell.distance(summit) / 3.5).exp()
    height = mix(cratered, F64(max_height), peak_share)
    ground.set(cell, height.round().to_int_clamped(0, max_height))
  }

  Landscape { ground, summit, crater_floors: deep.map(crater => crater.center) }
}

// They're spread around a ring, so that each one is a trek of its own.
fn deep_craters(edit rng: Rng) -> List<Crater> {
  first_angle = rng.float() * tau
  List.filled_by(deep_crater_count, i => {
    angle = first_angle + (F64(i) + 0.4 * rng.float()) * tau / F64(deep_crater_count)
    reach = mix(0.7, 1.0, rng.float())
    x = F64(columns / 2) + 23.0 * reach * angle.sin()
    y = F64(rows / 2) + 14.0 * reach * angle.cos()
    radius = mix(3.5, 6.0, rng.float())
    center = Cell { x: x.to_int_clamped(0, columns - 1), y: y.to_int_clamped(0, rows - 1) }
    Crater { center, radius, depth: 250.0 + 100.0 * radius }
  })
}

fn small_crater(edit rng: Rng) -> Crater {
  radius = mix(1.5, 2.8, rng.float())
  Crater { center: cells[rng.below(cells.size)], radius, depth: 90.0 * radius }
}

// A bowl with a raised rim, which fades into the ground around it.
fn Crater.relief_at(self, cell: Cell) -> F64 {
  out = cell.distance(@center) / @radius
  rim = 0.2 * @depth
  if out < 1.0 { rim - @depth * (1.0 - out * out) } else { rim / out.powi(4) }
}

// Returns a value from -1 to 1 for each cell, with smooth bumps that are `spacing` cells apart.
fn noise(edit rng: Rng, spacing: Int) -> List<F64> {
  across = columns / spacing + 2
  knots = List.filled_by(across * (rows / spacing + 2), _ => 2.0 * rng.float() - 1.0)
  cells.map(cell => {
    corner = cell.y / spacing * across + cell.x / spacing
    east = ease(F64(cell.x % spacing) / F64(spacing))
    south = ease(F64(cell.y % spacing) / F64(spacing))
    above = mix(knots[corner], knots[corner + 1], east)
    below = mix(knots[corner + across], knots[corner + across + 1], east)
    mix(above, below, south)
  })
}

fn ease(share: F64) -> F64 { share * share * (3.0 - 2.0 * share) }

fn mix(from: F64, to: F64, share: F64) -> F64 { from + (to - from) * share }

test "the summit is as high as ground can be, and the craters are far below it" (seed: u32) {
  var rng = random.new(seed)
  land = generate(edit rng)
  expect land.ground.at(land.summit) == max_height
  expect land.crater_floors.size == 5
  expect land.crater_floors.all(floor => land.ground.at(floor) < 1500)
}
