// What a plan would do to her suit. It's worked out from her `Knowledge` alone, so it can't give
// away ground that she hasn't mapped.
import ./chart { Chart }
import ./expedition { Expedition }
import ./forecast { Forecast, Outlook }
import ./movement { Action }
import ./sky { Body, Turn }
import ./suit { Charge, Effort }
import ./terrain { Cell }

// A transmission takes no turn.
pub type Entry = act(Action) | transmit

// Where and when she would be, and her charge if every uncertain turn were shadow, or sunlight.
pub data Waypoint { cell: Cell, turn: Turn, worst: Charge, best: Charge }

// All that a plan may be made from. The true ground isn't here.
pub type Knowledge {
  pub readonly chart: Chart,
  pub readonly outlooks: Forecast,
  pub readonly start: Waypoint,
  // The sites whose samples are still in the ground.
  pub readonly undrilled: List<Cell>,
}
  claim @outlooks == Forecast.new(@chart)

pub fn Knowledge.of(trek: Expedition) -> Knowledge {
  var undrilled = List<Cell>()
  for i, site in trek.world.sites {
    if trek.samples[i] == :in_ground { undrilled.push(site.cell) }
  }

  start = Waypoint { cell: trek.position, turn: trek.turn, worst: trek.charge, best: trek.charge }
  Knowledge { chart: trek.chart, outlooks: Forecast.new(trek.chart), start, undrilled }
}

// Returns none for a cell that isn't mapped.
pub fn Knowledge.outlook(self, body: Body, cell: Cell, turn: Turn) -> Outlook? {
  @outlooks.outlook(cell, body.direction(turn))
}

// Where an action leads, and the work that it takes. Returns none off the edge, or off her map.
pub fn Knowledge.leg(self, from: Cell, action: Action) -> (Cell, Effort)? {
  match action {
    :rest => (from, 0)
    :drill => (from, suit.drilling_effort)
    :walk(heading) => {
      next = try from.neighbor(heading)
      (next, suit.walking_effort(try @chart.at(from), try @chart.at(next)))
    }
  }
}

// Returns none off the edge, or off her map.
pub fn Knowledge.after(self, from: Waypoint, entry: Entry) -> Waypoint? {
  :act(action) = entry else return from
  (cell, effort) = try @leg(from.cell, action)
  outlook = try @outlook(:sun, cell, from.turn + 1)
  Waypoint {
    cell,
    turn: from.turn + 1,
    worst: next_charge(from.worst, effort, outlook == :clear),
    best: next_charge(from.best, effort, outlook != :blocked),
  }
}

// Sunlight doesn't revive a suit that has run flat.
fn next_charge(charge: Charge, effort: Effort, is_sunlit: Bool) -> Charge {
  if charge == 0 { 0 } else { suit.after_turn(charge, effort, is_sunlit) }
}

// Her start, and then a waypoint for each entry.
pub data Projection { waypoints: List<Waypoint> } where waypoints.size > 0

// The entries have to keep to her map, as a plan's do.
pub fn Knowledge.project(self, entries: [Entry]) -> Projection {
  var waypoints: List<Waypoint> = [@start]
  for i, entry in entries {
    waypoints.push(@after(waypoints[i], entry) else panic("a plan keeps to mapped ground"))
  }

  Projection { waypoints }
}

pub fn Projection.end(self) -> Waypoint { @waypoints[@waypoints.size - 1] }

pub fn Projection.turns(self) -> Int { @turns_to(@end()) }

fn Projection.turns_to(self, point: Waypoint) -> Int { point.turn - @waypoints[0].turn }

pub fn Projection.lowest_charge(self) -> Charge {
  @waypoints.map(point => point.worst).min() else panic("there's always a start")
}

// Each number is a turn of the plan, counting from 1.
pub type Verdict = safe | may_run_flat(Int) | flat(Int)

pub fn Projection.verdict(self) -> Verdict {
  if @waypoints.first_where(point => point.best == 0) is some(point) {
    return :flat(@turns_to(point))
  }

  if @waypoints.first_where(point => point.worst == 0) is some(point) {
    return :may_run_flat(@turns_to(point))
  }

  :safe
}
