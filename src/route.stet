// A route is the evidence that a site's sample can be fetched from the lander.
import ./movement { Action, Prospect }
import ./sky { Body, Turn, turns_per_month }
import ./suit { Charge, full_charge }
import ./terrain { Cell, Terrain }

// This leaves her a month to wait for the right light, and another for the trek.
pub const max_stops = 2 * turns_per_month

// An action, and how it leaves her.
pub data Stop { action: Action, cell: Cell, charge: Charge }

pub data Route {
  // One for each turn from the start of a month. The first is just where she begins.
  stops: List<Stop>,
  drilling_turn: Turn,
}

// Whether she can follow this from the lander with a full suit and no rescue, drill only at the
// site, and end with Earth in view.
pub fn Route.fetches(self, ground: Terrain, lander: Cell, site: Cell) -> Bool {
  0 < @drilling_turn < @stops.size <= max_stops
    and @stops[0].cell == lander
    and @stops[0].charge == full_charge
    and @stops[@drilling_turn].cell == site
    and Body.earth.is_in_view(ground, @stops[@stops.size - 1].cell, @stops.size - 1)
    and every turn in 1..@stops.size {
      @stops[turn - 1].leads_to(@stops[turn], ground, turn - 1)
        and (@stops[turn].action == :drill) == (turn == @drilling_turn)
    }
}

fn Stop.leads_to(self, next: Stop, ground: Terrain, turn: Turn) -> Bool {
  next.charge > 0
    and movement.prospect(ground, @cell, @charge, turn, next.action)
      == Prospect { position: next.cell, charge: next.charge }
}
