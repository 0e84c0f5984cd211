// Where the Sun and Earth are. Seen from near the south pole, the Sun circles the horizon once a
// month, and Earth bobs above the northern one.
import math { tau }
import ./sight { Direction }
import ./terrain { Cell, Terrain }

pub const hours_per_turn = 3
pub const turns_per_day = 24 / hours_per_turn

// The sky repeats after this long.
pub const turns_per_month = 30 * turns_per_day

// The time since the landing.
pub type Turn = Size

// The landing is on day 1.
pub fn day(turn: Turn) -> Int { turn / turns_per_day + 1 }

pub table Body | title: Str {
  sun          | "Sun"
  earth        | "Earth"
}

pub fn Body.other(self) -> Body {
  if self == :sun { :earth } else { :sun }
}

// In degrees, clockwise from north and above level.
pub data Angles { bearing: F64, elevation: F64 }

pub fn Body.angles(self, turn: Turn) -> Angles {
  phase = tau * F64(turn % turns_per_month) / F64(turns_per_month)
  match self {
    :sun => {
      bearing = tau / 4.0 - phase
      Angles { bearing: bearing.to_degrees(), elevation: 2.4 + 0.6 * bearing.cos() }
    }
    :earth => Angles { bearing: 8.0 * phase.cos(), elevation: 1.7 - 1.0 * phase.sin() }
  }
}

// Neither body ever sinks to the level horizon.
pub type Upward = Direction where it.rise > 0

fn Body.path(self) -> List<Upward> {
  List.filled_by(turns_per_month, turn => {
    angles = @angles(turn)
    Direction.toward(angles.bearing, angles.elevation)
  })
}

const sun_path: List<Upward> = Body.sun.path()
const earth_path: List<Upward> = Body.earth.path()

pub fn Body.direction(self, turn: Turn) -> Upward {
  match self {
    :sun => sun_path[turn % turns_per_month]
    :earth => earth_path[turn % turns_per_month]
  }
}

pub fn Body.is_in_view(self, ground: Terrain, from: Cell, turn: Turn) -> Bool {
  sight.is_in_view(ground, from, @direction(turn))
}

test "the Sun and Earth always hang low, and level ground sees them both" {
  body = each(Body.all)
  level = Terrain.level(700)
  for turn in 0..2 * turns_per_month {
    expect 0.5 < body.angles(turn).elevation < 3.5
    expect body.is_in_view(level, Cell { x: 30, y: 20 }, turn)
  }
}

test "the Sun and Earth keep to their stated paths, and the sight lines follow them" {
  (body, lowest, highest) = each((Body.sun, "1.8", "3.0"), (Body.earth, "0.7", "2.7"))
  path = List.filled_by(2 * turns_per_month, turn => body.angles(turn))
  elevations = path.map(angles => angles.elevation.to_fixed(1))
  expect elevations.min() == lowest and elevations.max() == highest
  for turn, angles in path {
    expect body == :sun or angles.bearing.abs() <= 8.0
    expect body.direction(turn) == Direction.toward(angles.bearing, angles.elevation)
  }
}

test "a peak's shadow sweeps around it once a month, while its radio shadow stays south" {
  (turn, x, y) = each((0, 25, 20), (60, 30, 25), (120, 35, 20), (180, 30, 15), (240, 25, 20))
  var ground = Terrain.level(0)
  ground.set(Cell { x: 30, y: 20 }, 2000)
  for cell in [
    Cell { x: 25, y: 20 },
    Cell { x: 30, y: 25 },
    Cell { x: 35, y: 20 },
    Cell { x: 30, y: 15 },
  ] {
    expect Body.sun.is_in_view(ground, cell, turn) == (cell != Cell { x, y })
    expect Body.earth.is_in_view(ground, cell, turn) == (cell != Cell { x: 30, y: 25 })
  }
}
