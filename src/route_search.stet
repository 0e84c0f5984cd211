// Searches the true ground for the quickest route to each site, for the world's inspection. Nothing
// that she's shown may come from here. Nothing is proved of the search, so whatever it finds is put
// to `Route.fetches`.
import ./movement { Action }
import ./route { Route, Stop, max_stops }
import ./sky { Body, Turn }
import ./suit { Effort, full_charge }
import ./terrain { Cell, Heading, Terrain, cell_count }

// The best way to be in a cell at some turn. `previous` is an index into the turn before.
type Reach { stop: Stop, previous: Size }

// For each turn, the cells that she could be in.
type History = List<List<Reach>>

// The way out is the same search for every site, so it's kept from one to the next.
pub type RouteSearch { ground: read Terrain, outward: History }

pub fn RouteSearch.new(ground: Terrain, lander: Cell) -> RouteSearch {
  start = Reach { stop: Stop { action: :rest, cell: lander, charge: full_charge }, previous: 0 }
  RouteSearch { ground, outward: [[start]] }
}

pub fn RouteSearch.route_to(edit self, site: Cell) -> Route? {
  var carrying: History = [[]]
  for turn in 1..max_stops {
    if turn == @outward.size {
      @outward.push(advance(@ground, @outward[turn - 1], turn).reached)
    }

    var next = advance(@ground, carrying[turn - 1], turn)
    if @outward[turn - 1].find_where(reach => reach.stop.cell == site) is some(arrival) {
      next.offer(@outward[turn - 1], arrival, :drill, site, suit.drilling_effort)
    }

    goal = next.reached.find_where(reach => Body.earth.is_in_view(@ground, reach.stop.cell, turn))
    carrying.push(take next.reached)
    if goal is some(last) { return @retrace(carrying, last) }
  }

  none
}

fn RouteSearch.retrace(self, carrying: History, last: Size) -> Route {
  var stops = List<Stop>(), drilling_turn = 0, index = last
  for turn in reverse 0..carrying.size {
    reach = if turn < drilling_turn { @outward[turn][index] } else { carrying[turn][index] }
    if reach.stop.action == :drill { drilling_turn = turn }
    stops.push(reach.stop)
    index = reach.previous
  }

  Route { stops: stops.reversed(), drilling_turn }
}

// The cells that she could be in at one turn, as they're being found.
type Frontier {
  ground: read Terrain,
  turn: Turn,
  reached: List<Reach> = [],
  // For each cell, its light and its index in `reached`, once they're known.
  is_sunlit: List<Bool?> = List.filled(cell_count, none),
  indexes: List<u16?> = List.filled(cell_count, none),
}

// Where a rest or a step could take her by `turn`.
fn advance(ground: Terrain, before: [Reach], turn: Turn) -> Frontier {
  var next = Frontier { ground, turn }
  for previous, reach in before {
    here = reach.stop.cell
    next.offer(before, previous, :rest, here, 0)
    for heading in Heading.all {
      there = here.neighbor(heading) else continue
      effort = suit.walking_effort(ground.at(here), ground.at(there))
      next.offer(before, previous, :walk(heading), there, effort)
    }
  }

  next
}

// Keeps this way of getting to `cell` if it leaves her more charge than any so far.
inline fn Frontier.offer(
  edit self,
  before: [Reach],
  previous: Size,
  action: Action,
  cell: Cell,
  effort: Effort,
) {
  is_sunlit = @is_sunlit[cell.index()] else Body.sun.is_in_view(@ground, cell, @turn)
  @is_sunlit[cell.index()] = is_sunlit
  charge = suit.after_turn(before[previous].stop.charge, effort, is_sunlit)
  reach = Reach { stop: Stop { action, cell, charge }, previous }
  if @indexes[cell.index()] is some(index) {
    if charge > @reached[index].stop.charge { @reached[index] = reach }
  } else if charge > 0 {
    @indexes[cell.index()] = u16(@reached.size)
    @reached.push(reach)
  }
}
