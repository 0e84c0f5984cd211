// A small world whose light is easy to work out by hand.
import ./expedition { Expedition }
import ./movement { Action }
import ./terrain { Cell, Column, Row, Terrain, cells }
import ./world { Site, World }

pub const lander = Cell { x: 30, y: 20 }

// A level plain, with rock one step west of the lander. One step east is a pit, 500 m deep, with
// ice in it. The pit never sees the Sun or Earth.
pub fn plain_with_pit() -> World {
  pit = Cell { x: 31, y: 20 }
  var ground = Terrain.level(1000)
  ground.set(pit, 500)
  sites = [
    Site { material: :ice, cell: pit },
    Site { material: :rock, cell: Cell { x: 29, y: 20 } },
  ]
  World { seed: 0, ground, lander, sites }
}

// That plain with hills that shade it, in a column of cells and perhaps a row. From the lander she
// maps as far as column 48 and row 2.
pub fn plain_with_hills(column: Column, row: Row? = none) -> World {
  var place = plain_with_pit()
  for cell in cells {
    if cell.x == column or cell.y == row { place.ground.set(cell, 2000) }
  }

  place
}

// An expedition on the plain, after these actions.
pub fn after(actions: [Action]) -> Expedition {
  var trek = Expedition.new(plain_with_pit())
  for action in actions {
    _ = trek.act(action) catch refusal { panic("{refusal.message}") }
  }

  trek
}

// In each of these she has logged one sample, and has Earth in view.
pub fn with_ice() -> Expedition { after([:walk(:east), :drill, :walk(:west)]) }
pub fn with_rock() -> Expedition { after([:walk(:west), :drill]) }

// The ground's height at any point of the survey area, in floating point.
pub fn height_at(ground: Terrain, x: F64, y: F64) -> F64 {
  (left, top) = (x.floor().to_int_clamped(0, 58), y.floor().to_int_clamped(0, 38))
  [(left, top), (left + 1, top), (left, top + 1), (left + 1, top + 1)].sum(((column, row)) => {
    weight = (1.0 - (F64(column) - x).abs()) * (1.0 - (F64(row) - y).abs())
    weight * F64(ground.at(Cell { x: column, y: row }))
  })
}
