// The proof that she can always still finish: a way to win from any state of a fair world. The game
// never calls it. It can change an expedition only as a player can, by `act` and `bank`.
import ./expedition { Expedition, keeps_gains }
import ./route { Route }
import ./sight
import ./sky { Body, turns_per_month }
import ./suit { full_charge }
import ./terrain { Cell, Heading }

// Every fair world has such routes.
pub fn finish(edit trek: Expedition, routes: [Route]) {
  proved require trek.world.is_laid_out_well() and trek.world.is_covered_by(routes)
  claim terminates
  claim succeeds and trek.is_complete() and every sample in trek.samples { sample == :banked }

  for site, way in routes {
    invariant every i in 0..site { trek.samples[i] == :banked }

    return_to_lander(edit trek)
    wait_for_new_month(edit trek)

    // If she already has this sample, she can send it from the lander.
    proof sight.summit_sees_all(trek.world.ground, trek.position, Body.earth.direction(trek.turn))
    if trek.samples[site] == :in_ground { take_route(edit trek, way, site) }
    _ = trek.bank()
  }
}

// Either she walks all the way, or a rescue takes her there.
fn return_to_lander(edit trek: Expedition) {
  claim terminates
  claim succeeds and keeps_gains(old trek, trek) and trek.position == trek.world.lander

  lander = trek.world.lander
  while trek.position != lander {
    decreases (trek.position.x - lander.x).abs() + (trek.position.y - lander.y).abs()

    _ = trek.act(:walk(heading_toward(trek.position, lander)))
  }
}

fn heading_toward(from: Cell, to: Cell) -> Heading {
  if from.x < to.x { return :east }
  if from.x > to.x { return :west }
  if from.y < to.y { :south } else { :north }
}

// The Sun never sets on the lander, so she can fill her suit and wait as long as she likes.
fn wait_for_new_month(edit trek: Expedition) {
  proved require trek.world.ground.is_summit(trek.position)
  claim terminates
  claim succeeds and keeps_gains(old trek, trek) and trek.position == old trek.position
  claim trek.charge == full_charge and trek.turn % turns_per_month == 0

  while trek.charge < full_charge or trek.turn % turns_per_month != 0 {
    invariant keeps_gains(old trek, trek) and trek.position == old trek.position
    decreases (full_charge - trek.charge, (-trek.turn).floor_mod(turns_per_month))

    proof sight.summit_sees_all(
      trek.world.ground,
      trek.position,
      Body.sun.direction((trek.turn + 1) % turns_per_month),
    )
    _ = trek.act(:rest)
  }
}

// The sky repeats, so a route that works in the first month works in any.
fn take_route(edit trek: Expedition, way: Route, site: Size) {
  proved require site < trek.samples.size and trek.samples[site] == :in_ground
  proved require trek.world.is_laid_out_well()
  proved require way.fetches(trek.world.ground, trek.position, trek.world.sites[site].cell)
  proved require trek.charge == full_charge and trek.turn % turns_per_month == 0
  claim terminates
  claim succeeds and keeps_gains(old trek, trek)
  claim trek.samples[site] == :logged and trek.sees(:earth)

  for turn in 1..way.stops.size {
    invariant keeps_gains(old trek, trek) and trek.turn == old trek.turn + turn - 1
    invariant trek.position == way.stops[turn - 1].cell
      and trek.charge == way.stops[turn - 1].charge
    invariant trek.samples[site] == if turn > way.drilling_turn { :logged } else { :in_ground }

    _ = trek.act(way.stops[turn].action)
  }
}
