// What a step would do to her charge. That depends on the next turn's light, so it's a forecast.
import ./expedition { Expedition }
import ./movement
import ./suit { Charge }
import ./terrain { Heading, Terrain }

// The least charge that she could be left with. If it's uncertain, sunlight may leave her more.
pub data Price { charge: Charge, is_certain: Bool }

// Returns none if she would leave the survey area.
pub fn estimate(trek: Expedition, heading: Heading) -> Price? {
  next = trek.prospect(:walk(heading)) catch _ { return none }
  Price { charge: next.charge, is_certain: true }
}

// Whatever the unmapped ground turns out to be, a step costs no more than its price, and a price
// that's certain is exact.
pub proof fn never_lies(trek: Expedition, heading: Heading, ground: Terrain) {
  require trek.chart.fits(ground)

  claim if estimate(trek, heading) returns some(price) {
    movement.prospect(ground, trek.position, trek.charge, trek.turn, :walk(heading)) is some(next)
      and next.charge >= price.charge
      and (next.charge == price.charge or not price.is_certain)
  }
}
