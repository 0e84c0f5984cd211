// What a sure way is, and the proof that she could really take one. The game never calls these.
import ./forecast
import ./movement { Action, charge_gain, destination }
import ./projection { Knowledge }
import ./sky { Body }
import ./suit { Charge }
import ./terrain { Cell, Terrain }

// Whether her map shows at most so many steps and rests that end with the body certainly in view,
// and the worst case never 0.
pub spec fn exists(
  known: Knowledge,
  body: Body,
  cell: Cell,
  turn: Int,
  worst: Charge,
  turns: Int,
) -> Bool {
  decreases turns

  worst > 0
    and (is_certain(known, body, cell, turn)
      or (turns > 0 and any action: Action {
        action != :drill
          and known.leg(cell, action) is some((next, effort))
          and exists(
            known,
            body,
            next,
            turn + 1,
            suit.after_turn(worst, effort, is_certain(known, :sun, next, turn + 1)),
            turns - 1,
          )
      }))
}

pub spec fn is_certain(known: Knowledge, body: Body, cell: Cell, turn: Int) -> Bool {
  known.outlook(body, cell, turn.floor_mod(240)) == :clear
}

// Whether at most so many steps and rests really take her into sunlight, with no rescue.
spec fn reaches_sunlight(ground: Terrain, cell: Cell, turn: Int, charge: Int, turns: Int) -> Bool {
  decreases turns

  charge > 0
    and (Body.sun.is_in_view(ground, cell, turn.floor_mod(240))
      or (turns > 0 and any action: Action {
        action != :drill
          and destination(cell, action) is some(next)
          and reaches_sunlight(
            ground,
            next,
            turn + 1,
            min(charge + charge_gain(ground, cell, turn, action), 100),
            turns - 1,
          )
      }))
}

// Whatever the unmapped ground holds, a sure way to sunlight doesn't strand her.
pub proof fn never_lies(
  known: Knowledge,
  ground: Terrain,
  cell: Cell,
  turn: Int,
  worst: Charge,
  charge: Int,
  turns: Int,
) {
  require known.chart.fits(ground) and charge >= worst
  claim if exists(known, :sun, cell, turn, worst, turns) {
    reaches_sunlight(ground, cell, turn, charge, turns)
  }

  decreases turns

  forecast.never_lies(known.chart, ground, cell, Body.sun.direction(turn.floor_mod(240)))
  if turns > 0 {
    prove every action: Action {
      if action != :drill
          and known.leg(cell, action) is some((next, effort))
          and exists(
            known,
            :sun,
            next,
            turn + 1,
            suit.after_turn(worst, effort, is_certain(known, :sun, next, turn + 1)),
            turns - 1,
          ) {
        destination(cell, action) == next
          and reaches_sunlight(
            ground,
            next,
            turn + 1,
            min(charge + charge_gain(ground, cell, turn, action), 100),
            turns - 1,
          )
      }
    } by {
      if known.leg(cell, action) is some((next, effort)) {
        forecast.never_lies(
          known.chart,
          ground,
          next,
          Body.sun.direction((turn + 1).floor_mod(240)),
        )
        spec left = suit.after_turn(worst, effort, is_certain(known, :sun, next, turn + 1))
        never_lies(
          known,
          ground,
          next,
          turn + 1,
          left,
          min(charge + charge_gain(ground, cell, turn, action), 100),
          turns - 1,
        )
      }
    }
  }
}
