// What a sure way is, and the proof that she could really take one. The game never calls these.
import ./forecast
import ./movement { Action, charge_gain, destination }
import ./projection { Knowledge }
import ./sky { Body }
import ./suit { Charge }
import ./terrain { Cell, Terrain }

// Whether her map shows at most so many steps and rests that end with the body certainly in view,
// and the worst case never 0.
pub spec fn exists(
  known: Knowledge,
  body: Body,
  cell: Cell,
  turn: Int,
  worst: Charge,
  turns: Int,
) -> Bool {
  decreases turns

  if worst == 0 { return false }
  if is_certain(known, body, cell, turn) { return true }
  turns > 0 and any action: Action {
    moved(known, cell, turn, worst, action) is some((next, left))
      and exists(known, body, next, turn + 1, left, turns - 1)
  }
}

// Where a step or a rest leaves her, and her worst case there.
spec fn moved(
  known: Knowledge,
  cell: Cell,
  turn: Int,
  worst: Charge,
  action: Action,
) -> (Cell, Charge)? {
  if action == :drill { return none }
  (next, effort) = known.leg(cell, action) else return none
  (next, suit.after_turn(worst, effort, is_certain(known, :sun, next, turn + 1)))
}

spec fn is_certain(known: Knowledge, body: Body, cell: Cell, turn: Int) -> Bool {
  known.outlook(body, cell, turn.floor_mod(240)) == :clear
}

// Whether at most so many steps and rests really take her into sunlight, with no rescue.
spec fn reaches_sunlight(ground: Terrain, cell: Cell, turn: Int, charge: Int, turns: Int) -> Bool {
  decreases turns

  if charge <= 0 { return false }
  if Body.sun.is_in_view(ground, cell, turn.floor_mod(240)) { return true }
  turns > 0 and any action: Action {
    left = min(charge + charge_gain(ground, cell, turn, action), 100)
    action != :drill
      and destination(cell, action) is some(next)
      and reaches_sunlight(ground, next, turn + 1, left, turns - 1)
  }
}

// Whatever the unmapped ground holds, a sure way to sunlight doesn't strand her.
pub proof fn never_lies(
  known: Knowledge,
  ground: Terrain,
  cell: Cell,
  turn: Int,
  worst: Charge,
  charge: Int,
  turns: Int,
) {
  require known.chart.fits(ground) and charge >= worst
  claim if exists(known, :sun, cell, turn, worst, turns) {
    reaches_sunlight(ground, cell, turn, charge, turns)
  }

  decreases turns

  forecast.never_lies(known.chart, ground, cell, Body.sun.direction(turn.floor_mod(240)))
  prove every action: Action {
    real = min(charge + charge_gain(ground, cell, turn, action), 100)
    if turns > 0
        and moved(known, cell, turn, worst, action) is some((next, left))
        and exists(known, :sun, next, turn + 1, left, turns - 1) {
      destination(cell, action) == next
        and reaches_sunlight(ground, next, turn + 1, real, turns - 1)
    }
  } by {
    if turns > 0 and moved(known, cell, turn, worst, action) is some((next, left)) and left > 0 {
      spec charged = min(charge + charge_gain(ground, cell, turn, action), 100)
      forecast.never_lies(known.chart, ground, next, Body.sun.direction((turn + 1).floor_mod(240)))
      never_lies(known, ground, next, turn + 1, left, charged, turns - 1)
    }
  }
}
