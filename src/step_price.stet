// What a step would do to her charge. That depends on the next turn's light, so it's a forecast.
import ./expedition { Expedition }
import ./forecast
import ./movement
import ./projection { Knowledge }
import ./sky { Body }
import ./suit { Charge }
import ./terrain { Heading, Terrain }

// The least charge that she could be left with. If it's uncertain, sunlight may leave her more.
pub data Price { charge: Charge, is_certain: Bool }

// Returns none at the edge of the survey area, or of her map.
pub fn estimate(known: Knowledge, heading: Heading) -> Price? {
  next = try known.after(known.start, :act(:walk(heading)))
  Price { charge: next.worst, is_certain: next.worst == next.best }
}

// Whatever the unmapped ground turns out to be, a step costs no more than its price, and a price
// that's certain is exact.
pub proof fn never_lies(trek: Expedition, heading: Heading, ground: Terrain) {
  require trek.chart.fits(ground)

  claim if estimate(Knowledge.of(trek), heading) returns some(price) {
    movement.prospect(ground, trek.position, trek.charge, trek.turn, :walk(heading)) is some(next)
      and next.charge >= price.charge
      and (next.charge == price.charge or not price.is_certain)
  }

  if trek.position.neighbor(heading) is some(cell) {
    forecast.never_lies(
      trek.chart,
      ground,
      cell,
      Body.sun.direction((trek.turn + 1) % sky.turns_per_month),
    )
  }
}
