// Forecasts of sunlight and radio contact. They're made from the chart alone, so they can't give
// away ground that she hasn't seen.
import ./chart { Chart }
import ./sight { Direction, is_in_view }
import ./terrain { Cell, Height, Terrain, cell_count, max_height }

pub type Outlook = clear | blocked | uncertain

// Raising ground can only block more lines, so the truth lies between two extremes: that all the
// unmapped ground is as low as it could be, and that it's as high.
pub type Forecast { lowest: Terrain, highest: Terrain }

pub fn Forecast.new(map: Chart) -> Forecast {
  Forecast { lowest: filled_in(map, 0), highest: filled_in(map, max_height) }
}

fn filled_in(map: Chart, guess: Height) -> Terrain {
  claim every i in 0..cell_count { result.heights[i] == (map.heights[i] else guess) }

  Terrain { heights: map.heights.map(height => height else guess) }
}

// Returns none for a cell that isn't mapped.
pub fn Forecast.outlook(self, cell: Cell, direction: Direction) -> Outlook? {
  if @lowest.at(cell) != @highest.at(cell) { return none }
  if not is_in_view(@lowest, cell, direction) { return :blocked }
  if is_in_view(@highest, cell, direction) { :clear } else { :uncertain }
}

// Every mapped cell has a forecast, and no other does.
pub proof fn covers_the_chart(map: Chart, cell: Cell, direction: Direction) {
  claim (Forecast.new(map).outlook(cell, direction) is none) == (map.at(cell) is none)
}

// Whatever the unmapped ground turns out to be, a forecast of clear or blocked comes true.
pub proof fn never_lies(map: Chart, ground: Terrain, cell: Cell, direction: Direction) {
  require map.fits(ground)

  claim if Forecast.new(map).outlook(cell, direction) == :clear {
    is_in_view(ground, cell, direction)
  }

  claim if Forecast.new(map).outlook(cell, direction) == :blocked {
    not is_in_view(ground, cell, direction)
  }

  if map.at(cell) is not none {
    sight.lowering_hides_nothing(filled_in(map, 0), ground, cell, direction)
    sight.lowering_hides_nothing(ground, filled_in(map, max_height), cell, direction)
  }
}

// Mapping more ground never takes back a forecast of clear.
pub proof fn stays_clear(earlier: Chart, later: Chart, cell: Cell, direction: Direction) {
  require later.extends(earlier)

  claim if Forecast.new(earlier).outlook(cell, direction) == :clear {
    Forecast.new(later).outlook(cell, direction) == :clear
  }

  never_lies(earlier, filled_in(later, 0), cell, direction)
  never_lies(earlier, filled_in(later, max_height), cell, direction)
}

// A forecast is uncertain only if the chart really leaves it open: some ground that fits the chart
// would shade the cell, and some wouldn't.
pub proof fn doubts_for_a_reason(map: Chart, cell: Cell, direction: Direction) {
  require Forecast.new(map).outlook(cell, direction) == :uncertain

  claim map.fits(filled_in(map, 0)) and is_in_view(filled_in(map, 0), cell, direction)
  claim map.fits(filled_in(map, max_height))
    and not is_in_view(filled_in(map, max_height), cell, direction)
}
