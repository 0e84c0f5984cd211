// What she knows, and what a plan would do to her suit. That's worked out from her `Knowledge`
// alone, so it can't give away ground that she hasn't mapped.
import ./chart { Chart }
import ./expedition { Expedition }
import ./forecast { Forecast, Outlook }
import ./movement { Action, charge_gain, destination }
import ./sky { Body, Turn }
import ./suit { Charge, Effort }
import ./terrain { Cell, Terrain }

// A transmission takes no turn.
pub type Entry = act(Action) | transmit

// Where and when she would be, and her charge if every uncertain turn were shadow, or sunlight.
pub data Waypoint { cell: Cell, turn: Turn, worst: Charge, best: Charge }

// All that a forecast, a price, a plan or a warning may be made from. The true ground isn't here.
pub type Knowledge {
  pub readonly chart: Chart,
  pub readonly outlooks: Forecast,
  pub readonly start: Waypoint,
  // The sites whose samples are still in the ground.
  pub readonly undrilled: List<Cell>,
}
  claim @outlooks == Forecast.new(@chart)

pub fn Knowledge.of(trek: Expedition) -> Knowledge {
  claim result.chart == trek.chart
  claim result.start
    == Waypoint { cell: trek.position, turn: trek.turn, worst: trek.charge, best: trek.charge }

  var undrilled = List<Cell>()
  for i, site in trek.world.sites {
    if trek.samples[i] == :in_ground { undrilled.push(site.cell) }
  }

  start = Waypoint { cell: trek.position, turn: trek.turn, worst: trek.charge, best: trek.charge }
  Knowledge { chart: trek.chart, outlooks: Forecast.new(trek.chart), start, undrilled }
}

// Returns none for a cell that isn't mapped.
pub fn Knowledge.outlook(self, body: Body, cell: Cell, turn: Turn) -> Outlook? {
  @outlooks.outlook(cell, body.direction(turn))
}

// Where an action leads, and the work that it takes. Returns none off the edge, or off her map.
pub fn Knowledge.leg(self, from: Cell, action: Action) -> (Cell, Effort)? {
  match action {
    :rest => (from, 0)
    :drill => (from, suit.drilling_effort)
    :walk(heading) => {
      next = try from.neighbor(heading)
      (next, suit.walking_effort(try @chart.at(from), try @chart.at(next)))
    }
  }
}

// Returns none off the edge, or off her map.
pub fn Knowledge.after(self, from: Waypoint, entry: Entry) -> Waypoint? {
  :act(action) = entry else return from
  (cell, effort) = try @leg(from.cell, action)
  outlook = try @outlook(:sun, cell, from.turn + 1)
  Waypoint {
    cell,
    turn: from.turn + 1,
    worst: next_charge(from.worst, effort, outlook == :clear),
    best: next_charge(from.best, effort, outlook != :blocked),
  }
}

// Sunlight doesn't revive a suit that has run flat.
fn next_charge(charge: Charge, effort: Effort, is_sunlit: Bool) -> Charge {
  if charge == 0 { 0 } else { suit.after_turn(charge, effort, is_sunlit) }
}

// Her start, and then a waypoint for each entry.
pub data Projection { waypoints: List<Waypoint> } where waypoints.size > 0

// The entries have to keep to her map, as a plan's do.
pub fn Knowledge.project(self, entries: [Entry]) -> Projection {
  claim @foresees(entries, result.waypoints)

  var waypoints: List<Waypoint> = [@start]
  for i, entry in entries {
    waypoints.push(@after(waypoints[i], entry) else panic("a plan keeps to mapped ground"))
  }

  Projection { waypoints }
}

pub spec fn Knowledge.foresees(self, entries: [Entry], waypoints: [Waypoint]) -> Bool {
  waypoints.size == entries.size + 1
    and waypoints[0] == @start
    and every i in 0..entries.size { @after(waypoints[i], entries[i]) == waypoints[i + 1] }
}

pub fn Projection.end(self) -> Waypoint {
  claim result == @waypoints.last()

  @waypoints[@waypoints.size - 1]
}

pub fn Projection.turns(self) -> Int { @turns_to(@end()) }

fn Projection.turns_to(self, point: Waypoint) -> Int { point.turn - @waypoints[0].turn }

pub fn Projection.lowest_charge(self) -> Charge {
  claim every point in @waypoints { result <= point.worst }
  claim any point in @waypoints { result == point.worst }

  @waypoints.map(point => point.worst).min() else panic("there's always a start")
}

// Each number is a turn of the plan, counting from 1.
pub type Verdict = safe | may_run_flat(Int) | flat(Int)

pub fn Projection.verdict(self) -> Verdict {
  claim (result is :flat(_)) == any point in @waypoints { point.best == 0 }
  claim (result == :safe) == every point in @waypoints { point.worst > 0 and point.best > 0 }

  if @waypoints.first_where(point => point.best == 0) is some(point) {
    return :flat(@turns_to(point))
  }

  if @waypoints.first_where(point => point.worst == 0) is some(point) {
    return :may_run_flat(@turns_to(point))
  }

  :safe
}

spec data RealState { cell: Cell, turn: Int, charge: Int }

// How the first `count` entries would really leave her, in the numbers of README.md. A suit that
// has run flat counts as staying so.
spec fn really(ground: Terrain, start: Waypoint, entries: [Entry], count: Int) -> RealState {
  if not 0 < count <= entries.size {
    return RealState { cell: start.cell, turn: start.turn, charge: start.worst }
  }

  before = really(ground, start, entries, count - 1)
  :act(action) = entries[count - 1] else return before
  charge = before.charge + charge_gain(ground, before.cell, before.turn, action)
  RealState {
    cell: destination(before.cell, action) else before.cell,
    turn: before.turn + 1,
    charge: if before.charge == 0 { 0 } else { max(min(charge, 100), 0) },
  }
}

// Whatever the unmapped ground holds, each waypoint has her real cell and turn, and her real charge
// lies between its worst and best cases.
pub proof fn never_lies(trek: Expedition, entries: [Entry], ground: Terrain, count: Size) {
  require trek.chart.fits(ground) and count <= entries.size

  claim if Knowledge.of(trek).project(entries) returns way {
    real = really(ground, way.waypoints[0], entries, count)
    point = way.waypoints[count]
    point.cell == real.cell and point.turn == real.turn and point.worst <= real.charge <= point.best
  }

  if Knowledge.of(trek).project(entries) returns way {
    brackets_all(Knowledge.of(trek), entries, way.waypoints, ground, count)
  }
}

proof fn brackets_all(
  known: Knowledge,
  entries: [Entry],
  waypoints: [Waypoint],
  ground: Terrain,
  count: Size,
) {
  require known.chart.fits(ground) and known.start.worst == known.start.best
  require known.foresees(entries, waypoints) and count <= entries.size

  spec real = really(ground, known.start, entries, count)
  claim waypoints[count].cell == real.cell and waypoints[count].turn == real.turn
  claim waypoints[count].worst <= real.charge <= waypoints[count].best

  if count > 0 {
    brackets_all(known, entries, waypoints, ground, count - 1)
    if entries[count - 1] is :act(action) {
      brackets_turn(known, waypoints[count - 1], action, waypoints[count], ground)
    }
  }
}

// What a turn really does to her charge is no worse than the worst case, or better than the best.
pub proof fn brackets_turn(
  known: Knowledge,
  from: Waypoint,
  action: Action,
  to: Waypoint,
  ground: Terrain,
) {
  require known.chart.fits(ground) and known.after(from, :act(action)) == to

  spec gain = charge_gain(ground, from.cell, from.turn, action)
  claim to.cell == destination(from.cell, action) and to.turn == from.turn + 1
  claim to.worst == 0 or (from.worst > 0 and to.worst <= from.worst + gain)
  claim if from.best == 0 { to.best == 0 } else { to.best >= min(from.best + gain, 100) }

  forecast.never_lies(
    known.chart,
    ground,
    to.cell,
    Body.sun.direction((from.turn + 1) % sky.turns_per_month),
  )
}

// Mapping more ground, or having more charge, never lowers the worst case of what's left of a plan.
pub proof fn only_improves(
  earlier: Knowledge,
  entries: [Entry],
  planned: [Waypoint],
  done: Size,
  later: Knowledge,
  replanned: [Waypoint],
  count: Size,
) {
  require done + count <= entries.size and later.chart.extends(earlier.chart)
  require earlier.foresees(entries, planned) and later.foresees(entries[done..], replanned)
  require later.start.is_as_good_as(planned[done])

  claim replanned[count].is_as_good_as(planned[done + count])

  if count > 0 {
    only_improves(earlier, entries, planned, done, later, replanned, count - 1)
    spec point = planned[done + count]
    forecast.stays_clear(
      earlier.chart,
      later.chart,
      point.cell,
      Body.sun.direction(point.turn % sky.turns_per_month),
    )
  }
}

pub spec fn Waypoint.is_as_good_as(self, other: Waypoint) -> Bool {
  @cell == other.cell and @turn == other.turn and @best >= @worst >= other.worst
}

// Two expeditions that differ only in unmapped ground give a plan just the same to go on.
pub proof fn hides_the_ground(a: Expedition, b: Expedition) {
  require a.chart == b.chart and a.world.sites == b.world.sites and a.samples == b.samples
  require a.position == b.position and a.turn == b.turn and a.charge == b.charge

  claim Knowledge.of(a) == Knowledge.of(b)
}
