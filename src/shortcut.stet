// Adds many entries to a plan at once. Each goes through `Plan.add`, as if she had typed it.
import ./movement { Action }
import ./plan { Plan }
import ./projection { Knowledge, Waypoint }
import ./sky { Body, Turn }
import ./suit { Charge, full_charge }
import ./sure_way
import ./terrain { Cell, cell_count }

// Why a shortcut adds nothing.
pub type Impasse = already_there(Body) | no_way(Body) | no_rest

pub table explain(impasse: Impasse) -> Str {
  :already_there(:sun)   => "The plan already ends in certain sunlight."
  :already_there(:earth) => "The plan already ends with a certain view of Earth."
  :no_way(:sun)          => "There's no way to certain sunlight that's safe and fits in the plan."
  :no_way(:earth)        => "There's no way to a certain view of Earth that's safe and fits in the plan."
  :no_rest               => "No rest to add: that needs a suit of 1 to 99%, certain sunlight and room."
}

// Adds the quickest safe way to have the Sun, or Earth, certainly in view.
pub fn seek(edit draft: Plan, known: Knowledge, body: Body) {
  end = known.project(draft.entries).end()
  if known.outlook(body, end.cell, end.turn) == :clear { fail Impasse.already_there(body) }
  actions = search(known, end, body, draft.room()) else fail Impasse.no_way(body)
  for action in actions { add(edit draft, known, action) }
}

// Whether she would be in certain sunlight there, or `seek` would find a way to it if a plan had no
// limit. Each turn short of sunlight drains her suit, so no way has more turns than she has charge.
pub fn has_way_to_sunlight(known: Knowledge, from: Waypoint) -> Bool {
  claim if result and from.worst > 0 { is_sure_from(known, from, :sun, from.worst) }

  known.outlook(:sun, from.cell, from.turn) == :clear
    or search(known, from, :sun, max_turns: from.worst) is not none
}

// Adds rests for as long as they're sure to charge her suit.
pub fn recharge(edit draft: Plan, known: Knowledge) {
  if not can_recharge(draft, known) { fail Impasse.no_rest }
  while can_recharge(draft, known) { add(edit draft, known, :rest) }
}

fn can_recharge(draft: Plan, known: Knowledge) -> Bool {
  end = known.project(draft.entries).end()
  0 < end.worst < full_charge
    and known.outlook(:sun, end.cell, end.turn + 1) == :clear
    and draft.room() > 0
}

fn add(edit draft: Plan, known: Knowledge, action: Action) {
  draft.add(known, :act(action)) catch _ { panic("a shortcut is safe, mapped and short enough") }
}

// The best way to be in a cell at some turn. `previous` is an index into the turn before.
type Reach { cell: Cell, worst: Charge, action: Action, previous: Size }

const moves: List<Action> = [:rest, :walk(:north), :walk(:east), :walk(:south), :walk(:west)]

// More charge never leaves her worse off, so it's enough to keep the most for each cell and turn.
fn search(known: Knowledge, from: Waypoint, body: Body, max_turns: Size) -> List<Action>? {
  claim if result is not none { is_sure_from(known, from, body, max_turns) }

  if from.worst == 0 { return none }
  var history: List<List<Reach>> = [
    [Reach { cell: from.cell, worst: from.worst, action: :rest, previous: 0 }],
  ]
  for elapsed in 0..max_turns {
    invariant history.size == elapsed + 1
    invariant every reach in history[elapsed] {
      reach.worst > 0
        and if reach.is_sure(known, body, from.turn + elapsed, max_turns - elapsed) {
          is_sure_from(known, from, body, max_turns)
        }
    }

    turn = from.turn + elapsed + 1
    reached = advance(known, history[elapsed], turn)
    prove every reach in reached {
      if reach.is_sure(known, body, turn, max_turns - elapsed - 1) {
        is_sure_from(known, from, body, max_turns)
      }
    } by {
      extends_back(known, body, history[elapsed], reach, turn, max_turns - elapsed - 1)
    }

    if reached.is_empty() { return none }
    goals = reached.filter(reach => known.outlook(body, reach.cell, turn) == :clear)
    if goals.max_by(reach => reach.worst) is some(goal) { return retrace(history, goal) }
    history.push(reached)
  }

  none
}

// Where a rest or a step could take her by `turn`, without the worst case reaching 0.
fn advance(known: Knowledge, before: [Reach], turn: Turn) -> List<Reach> {
  claim every reach in result { reach.comes_from(known, before, turn) }

  var best: List<Reach?> = List.filled(cell_count, none)

  // A sight line is slow, so each cell's is followed only once.
  var sunlit: List<Bool?> = List.filled(cell_count, none)
  for previous, reach in before {
    invariant every found in best {
      if found is some(way) { way.comes_from(known, before, turn) }
    }

    invariant is_light_at(known, turn, sunlit)

    for action in moves {
      (cell, effort) = known.leg(reach.cell, action) else continue
      at = cell.index()
      is_sunlit = sunlit[at] else (known.outlook(:sun, cell, turn) == :clear)
      sunlit[at] = is_sunlit
      worst = suit.after_turn(reach.worst, effort, is_sunlit)
      if worst > (best[at]?.worst else 0) { best[at] = Reach { cell, worst, action, previous } }
    }
  }

  best.filter_map(reach => reach)
}

fn retrace(history: [List<Reach>], goal: Reach) -> List<Action> {
  var actions = List<Action>(), reach = goal
  for earlier in reverse history {
    actions.push(reach.action)
    reach = earlier[reach.previous]
  }

  actions.reversed()
}

pub spec fn is_sure_from(known: Knowledge, from: Waypoint, body: Body, turns: Int) -> Bool {
  sure_way.exists(known, body, from.cell, from.turn, from.worst, turns)
}

spec fn Reach.is_sure(self, known: Knowledge, body: Body, turn: Int, turns: Int) -> Bool {
  sure_way.exists(known, body, @cell, turn, @worst, turns)
}

spec fn Reach.comes_from(self, known: Knowledge, before: [Reach], turn: Turn) -> Bool {
  @previous < before.size
    and @action != :drill
    and known.leg(before[@previous].cell, @action) is some((cell, effort))
    and cell == @cell
    and @worst
      == suit.after_turn(before[@previous].worst, effort, known.outlook(:sun, cell, turn) == :clear)
    and @worst > 0
}

spec fn is_light_at(known: Knowledge, turn: Turn, sunlit: [Bool?]) -> Bool {
  sunlit.size == cell_count and every cell: Cell {
    sunlit[cell.index()] is none
      or sunlit[cell.index()] == (known.outlook(:sun, cell, turn) == :clear)
  }
}

// A sure way from where a move leaves her is one from where it began.
proof fn extends_back(
  known: Knowledge,
  body: Body,
  before: [Reach],
  reach: Reach,
  turn: Turn,
  turns: Size,
) {
  require reach.comes_from(known, before, turn) and before[reach.previous].worst > 0
  claim if reach.is_sure(known, body, turn, turns) {
    before[reach.previous].is_sure(known, body, turn - 1, turns + 1)
  }
}
