// A player who knows all the ground, to show that generated worlds can be won.
import ./expedition { Expedition }
import ./movement { Action }
import ./route_search { RouteSearch }
import ./sky { Body, Turn, turns_per_month }
import ./suit { Charge }
import ./terrain { Cell, Heading, cell_count, cells }
import ./world { World }

// The best way found to be in some state at some turn: its charge, and the step that led there.
type Reach { charge: Charge, previous: Size, action: Action }

// A state is a cell's index, plus `cell_count` once the sample is drilled.
type States = List<Reach?>

// The quickest way to drill at `site` and then have Earth in view, with a charge of `reserve`.
fn quickest_fetch(trek: Expedition, site: Cell, reserve: Charge) -> List<Action>? {
  var first: States = List.filled(2 * cell_count, none)
  first[trek.position.index()] = Reach { charge: trek.charge, previous: 0, action: :rest }
  var history: List<States> = [first]
  for turn in trek.turn + 1..trek.turn + 2 * turns_per_month {
    states = advance(trek.world, history[history.size - 1], site, turn)
    goal = cells.first_where(
      cell => states[cell_count + cell.index()] is some(reach)
        and reach.charge >= reserve
        and Body.earth.is_in_view(trek.world.ground, cell, turn)
    )
    history.push(states)
    if goal is some(cell) { return retrace(history, cell_count + cell.index()) }
  }

  none
}

fn advance(place: World, states: States, site: Cell, turn: Turn) -> States {
  ground = place.ground
  is_sunlit = cells.map(cell => Body.sun.is_in_view(ground, cell, turn))
  var next: States = List.filled(states.size, none)
  for state, found in states {
    reach = found else continue
    here = cells[state % cell_count]
    var options: List<(Action, Size, suit.Effort)> = [(:rest, state, 0)]
    if state == site.index() {
      options.push((:drill, state + cell_count, suit.drilling_effort))
    }

    for heading in Heading.all {
      there = here.neighbor(heading) else continue
      effort = suit.walking_effort(ground.at(here), ground.at(there))
      options.push((:walk(heading), state - here.index() + there.index(), effort))
    }

    for (action, target, effort) in options {
      charge = suit.after_turn(reach.charge, effort, is_sunlit[target % cell_count])
      if charge > (next[target]?.charge else 0) {
        next[target] = Reach { charge, previous: state, action }
      }
    }
  }

  next
}

fn retrace(history: [States], goal: Size) -> List<Action> {
  var actions = List<Action>(), state = goal
  for states in reverse history[1..] {
    reach = states[state] else panic("every state on a route was reached")
    actions.push(reach.action)
    state = reach.previous
  }

  actions.reversed()
}

// Plays by the real rules, and returns whether the site's sample was banked with no rescue.
fn fetch(edit trek: Expedition, site: Size, reserve: Charge) -> Bool {
  for action in quickest_fetch(trek, trek.world.sites[site].cell, reserve) else [] {
    if trek.act(action) == :rescued { return false }
  }

  trek.bank() == 1 and trek.samples[site] == :banked
}

// A rescue returns her to the lander, where she can wait in the Sun for any time of the month. So
// if every site can be fetched from there, no mistake makes the expedition impossible.
pub fn can_always_finish(seed: u32) -> Bool {
  start = Expedition.new(world.generate(seed))
  for site in 0..start.samples.size {
    var trek = copy start
    if not fetch(edit trek, site, reserve: 1) { return false }
  }

  true
}

test "every sample can be fetched from the lander" {
  set_time_limit(120s)
  expect can_always_finish(each(0, 1, 2, 3, 999_999, u32.max_value()))
}

test "a whole expedition can be finished with no rescue" {
  set_time_limit(120s)
  var trek = Expedition.new(world.generate(each(1, 2)))
  for site in 0..trek.samples.size { expect fetch(edit trek, site, reserve: 90) }
  expect trek.is_complete() and trek.rescues == 0
}

test "the inspection's search finds routes that pass, and are as quick as the pilot's" {
  set_time_limit(120s)
  place = world.generate(each(4, 5))
  var search = RouteSearch.new(place.ground, place.lander)
  for site in place.sites {
    found = search.route_to(site.cell) else panic("there's no route")
    expect found.fetches(place.ground, place.lander, site.cell)
    expect quickest_fetch(Expedition.new(place), site.cell, reserve: 1)?.size
      == found.stops.size - 1
  }
}
