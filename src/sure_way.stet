// Sure ways: steps and rests over mapped ground that end with the Sun, or Earth, certainly in view,
// and never let the worst case reach 0. The shortcuts add one to a plan, and the warnings ask
// whether she would have one to sunlight. The search goes by her `Knowledge` alone, so it must stay
// apart from the inspection's, which sees the true ground.
import ./forecast
import ./movement { Action, charge_gain, destination }
import ./projection { Knowledge, Projection, Waypoint }
import ./sky { Body, Turn }
import ./suit { Charge }
import ./terrain { Cell, Terrain, cell_count }

// Whether drilling where she stands would leave her a sure way to sunlight.
pub fn remains_after_drilling(known: Knowledge) -> Bool {
  leads_to_sunlight(known, known.project([:act(:drill)]).end())
}

// Whether a plan is "Safe", and yet ends with no sure way to sunlight.
pub fn is_lost_by_safe_plan(known: Knowledge, way: Projection) -> Bool {
  way.verdict() == :safe and not leads_to_sunlight(known, way.end())
}

// Whether she would be in certain sunlight there, or have a sure way to it of any length. Each turn
// short of sunlight drains her suit, so no way has more turns than she has charge.
fn leads_to_sunlight(known: Knowledge, from: Waypoint) -> Bool {
  claim if result and from.worst > 0 { exists_to_sunlight(known, from) }

  known.outlook(:sun, from.cell, from.turn) == :clear
    or search(known, from, :sun, max_turns: from.worst) is not none
}

// The best way to be in a cell at some turn. `previous` is an index into the turn before.
type Reach { cell: Cell, worst: Charge, action: Action, previous: Size }

const moves: List<Action> = [:rest, :walk(:north), :walk(:east), :walk(:south), :walk(:west)]

// Returns the quickest sure way, and of those the one that leaves the highest worst case. More
// charge never leaves her worse off, so it's enough to keep the most for each cell and turn.
pub fn search(known: Knowledge, from: Waypoint, body: Body, max_turns: Size) -> List<Action>? {
  claim if result is not none { exists_from(known, from, body, max_turns) }

  if from.worst == 0 { return none }
  var history: List<List<Reach>> = [
    [Reach { cell: from.cell, worst: from.worst, action: :rest, previous: 0 }],
  ]
  for elapsed in 0..max_turns {
    invariant history.size == elapsed + 1
    invariant every reach in history[elapsed] {
      reach.worst > 0
        and if reach.is_sure(known, body, from.turn + elapsed, max_turns - elapsed) {
          exists_from(known, from, body, max_turns)
        }
    }

    turn = from.turn + elapsed + 1
    reached = advance(known, history[elapsed], turn)
    prove every reach in reached {
      if reach.is_sure(known, body, turn, max_turns - elapsed - 1) {
        exists_from(known, from, body, max_turns)
      }
    } by {
      extends_back(known, body, history[elapsed], reach, turn, max_turns - elapsed - 1)
    }

    if reached.is_empty() { return none }
    goals = reached.filter(reach => known.outlook(body, reach.cell, turn) == :clear)
    if goals.max_by(reach => reach.worst) is some(goal) { return retrace(history, goal) }
    history.push(reached)
  }

  none
}

// Where a rest or a step could take her by `turn`, without the worst case reaching 0.
fn advance(known: Knowledge, before: [Reach], turn: Turn) -> List<Reach> {
  claim every reach in result { reach.comes_from(known, before, turn) }

  var best: List<Reach?> = List.filled(cell_count, none)

  // A sight line is slow, so each cell's is followed only once.
  var sunlit: List<Bool?> = List.filled(cell_count, none)
  for previous, reach in before {
    invariant every found in best {
      if found is some(way) { way.comes_from(known, before, turn) }
    }

    invariant is_light_at(known, turn, sunlit)

    for action in moves {
      (cell, effort) = known.leg(reach.cell, action) else continue
      at = cell.index()
      is_sunlit = sunlit[at] else (known.outlook(:sun, cell, turn) == :clear)
      sunlit[at] = is_sunlit
      worst = suit.after_turn(reach.worst, effort, is_sunlit)
      if worst > (best[at]?.worst else 0) { best[at] = Reach { cell, worst, action, previous } }
    }
  }

  best.filter_map(reach => reach)
}

fn retrace(history: [List<Reach>], goal: Reach) -> List<Action> {
  var actions = List<Action>(), reach = goal
  for earlier in reverse history {
    actions.push(reach.action)
    reach = earlier[reach.previous]
  }

  actions.reversed()
}

// The rest is for claims and proofs, and the game never calls it. It defines a sure way without the
// search, so that a slip in the search breaks a claim.

pub spec fn exists_to_sunlight(known: Knowledge, from: Waypoint) -> Bool {
  exists_from(known, from, :sun, from.worst)
}

spec fn exists_from(known: Knowledge, from: Waypoint, body: Body, turns: Int) -> Bool {
  exists(known, body, from.cell, from.turn, from.worst, turns)
}

// Whether her map shows at most so many steps and rests that end with the body certainly in view,
// and the worst case never 0.
pub spec fn exists(
  known: Knowledge,
  body: Body,
  cell: Cell,
  turn: Int,
  worst: Charge,
  turns: Int,
) -> Bool {
  decreases turns

  if worst == 0 { return false }
  if is_certain(known, body, cell, turn) { return true }
  turns > 0 and any action: Action {
    moved(known, cell, turn, worst, action) is some((next, left))
      and exists(known, body, next, turn + 1, left, turns - 1)
  }
}

// Where a step or a rest leaves her, and her worst case there.
spec fn moved(
  known: Knowledge,
  cell: Cell,
  turn: Int,
  worst: Charge,
  action: Action,
) -> (Cell, Charge)? {
  if action == :drill { return none }
  (next, effort) = known.leg(cell, action) else return none
  (next, suit.after_turn(worst, effort, is_certain(known, :sun, next, turn + 1)))
}

spec fn is_certain(known: Knowledge, body: Body, cell: Cell, turn: Int) -> Bool {
  known.outlook(body, cell, turn.floor_mod(240)) == :clear
}

spec fn Reach.is_sure(self, known: Knowledge, body: Body, turn: Int, turns: Int) -> Bool {
  exists(known, body, @cell, turn, @worst, turns)
}

spec fn Reach.comes_from(self, known: Knowledge, before: [Reach], turn: Turn) -> Bool {
  @previous < before.size
    and @action != :drill
    and known.leg(before[@previous].cell, @action) is some((cell, effort))
    and cell == @cell
    and @worst
      == suit.after_turn(before[@previous].worst, effort, known.outlook(:sun, cell, turn) == :clear)
    and @worst > 0
}

spec fn is_light_at(known: Knowledge, turn: Turn, sunlit: [Bool?]) -> Bool {
  sunlit.size == cell_count and every cell: Cell {
    sunlit[cell.index()] is none
      or sunlit[cell.index()] == (known.outlook(:sun, cell, turn) == :clear)
  }
}

// A sure way from where a move leaves her is one from where it began.
proof fn extends_back(
  known: Knowledge,
  body: Body,
  before: [Reach],
  reach: Reach,
  turn: Turn,
  turns: Size,
) {
  require reach.comes_from(known, before, turn) and before[reach.previous].worst > 0
  claim if reach.is_sure(known, body, turn, turns) {
    before[reach.previous].is_sure(known, body, turn - 1, turns + 1)
  }
}

// Whether at most so many steps and rests really take her into sunlight, with no rescue.
spec fn reaches_sunlight(ground: Terrain, cell: Cell, turn: Int, charge: Int, turns: Int) -> Bool {
  decreases turns

  if charge <= 0 { return false }
  if Body.sun.is_in_view(ground, cell, turn.floor_mod(240)) { return true }
  turns > 0 and any action: Action {
    left = min(charge + charge_gain(ground, cell, turn, action), 100)
    action != :drill
      and destination(cell, action) is some(next)
      and reaches_sunlight(ground, next, turn + 1, left, turns - 1)
  }
}

// Whatever the unmapped ground holds, a sure way to sunlight doesn't strand her.
pub proof fn never_lies(
  known: Knowledge,
  ground: Terrain,
  cell: Cell,
  turn: Int,
  worst: Charge,
  charge: Int,
  turns: Int,
) {
  require known.chart.fits(ground) and charge >= worst
  claim if exists(known, :sun, cell, turn, worst, turns) {
    reaches_sunlight(ground, cell, turn, charge, turns)
  }

  decreases turns

  forecast.never_lies(known.chart, ground, cell, Body.sun.direction(turn.floor_mod(240)))
  prove every action: Action {
    real = min(charge + charge_gain(ground, cell, turn, action), 100)
    if turns > 0
        and moved(known, cell, turn, worst, action) is some((next, left))
        and exists(known, :sun, next, turn + 1, left, turns - 1) {
      destination(cell, action) == next
        and reaches_sunlight(ground, next, turn + 1, real, turns - 1)
    }
  } by {
    if turns > 0 and moved(known, cell, turn, worst, action) is some((next, left)) and left > 0 {
      spec charged = min(charge + charge_gain(ground, cell, turn, action), 100)
      forecast.never_lies(known.chart, ground, next, Body.sun.direction((turn + 1).floor_mod(240)))
      never_lies(known, ground, next, turn + 1, left, charged, turns - 1)
    }
  }
}
