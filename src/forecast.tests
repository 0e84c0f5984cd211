import random
import ./landscape
import ./sky { Body }

const camp = Cell { x: 30, y: 20 }

fn outlook_at_camp(ground: Terrain, bearing: F64) -> Outlook? {
  var map = Chart.blank()
  map.survey(ground, camp)
  Forecast.new(map).outlook(camp, Direction.toward(bearing, 3.0))
}

test "a sunlit plain is uncertain if an unmapped mountain could shade it" {
  // Ground 19 km away is unmapped, and the line has climbed 996 m from a mast of 2 m by then.
  expect outlook_at_camp(Terrain.level(1000), 90.0) == :uncertain
  expect outlook_at_camp(Terrain.level(1005), 90.0) == :clear
}

test "a mapped ridge settles it, whatever is behind the ridge" {
  var ground = Terrain.level(100)
  ground.set(Cell { x: 32, y: 20 }, 900)
  expect outlook_at_camp(ground, 90.0) == :blocked
  expect outlook_at_camp(ground, 270.0) == :uncertain
}

test "on real ground, forecasts come true, and most are definite" {
  var rng = random.new(each(0..4)), map = Chart.blank(), definite = 0
  land = landscape.generate(edit rng)
  (body, turn) = (each(Body.all), each(0, 100, 200))
  for x in 15..45 { map.survey(land.ground, Cell { x, y: 20 }) }

  forecast = Forecast.new(map)
  for cell in terrain.cells {
    outlook = forecast.outlook(cell, body.direction(turn))
    expect (outlook is none) == (map.at(cell) is none)
    if outlook is some(:clear) | some(:blocked) {
      expect (outlook == :clear) == body.is_in_view(land.ground, cell, turn)
      definite += 1
    }
  }

  expect 2 * definite > map.mapped_count()
}
