// The game's state and rules. This module knows nothing about the screen or the disk.
import ./chart { Chart }
import ./sky { Body, Turn, turns_per_day }
import ./suit { Charge, Effort, full_charge }
import ./terrain { Cell, Heading }
import ./world { World }

pub const rescue_days = 10

pub type Expedition {
  pub readonly world: World,
  pub readonly chart: Chart,
  pub readonly position: Cell,
  pub readonly turn: Turn = 0,
  pub readonly charge: Charge = full_charge,
  pub readonly rescues: Size = 0,
}
  // Her map is true, which is what a forecast needs in order to be.
  claim @chart.fits(@world.ground)
  // She is never left stranded with a flat suit.
  claim @charge > 0

// Each of these takes one turn.
pub type Action = walk(Heading) | rest

pub type Outcome = done | rescued

pub table Refusal | message: Str {
  at_edge         | "The survey area ends here."
}

pub fn Expedition.new(take place: World) -> Expedition {
  var map = Chart.blank()
  map.survey(place.ground, place.lander)
  Expedition { position: place.lander, world: place, chart: map }
}

pub fn Expedition.sees(self, body: Body) -> Bool {
  body.is_in_view(@world.ground, @position, @turn)
}

// Where an action would leave her, and with how much charge.
pub data Prospect { position: Cell, charge: Charge }

pub fn Expedition.prospect(self, action: Action) -> Prospect {
  ground = @world.ground
  (position, effort): (Cell, Effort) = match action {
    :rest => (@position, 0)
    :walk(heading) => {
      next = @position.neighbor(heading) else fail Refusal.at_edge
      (next, suit.walking_effort(ground.at(@position), ground.at(next)))
    }
  }

  is_sunlit = Body.sun.is_in_view(ground, position, @turn + 1)
  Prospect { position, charge: suit.after_turn(@charge, effort, is_sunlit) }
}

pub fn Expedition.act(edit self, action: Action) -> Outcome {
  claim if fails { identical(self, old self) }

  // Short of a rescue, a turn in shadow always drains her suit, and a rest in sunlight charges it.
  claim if succeeds and result == :done and not @sees(:sun) { @charge < old @charge }
  claim if succeeds and result == :done and @sees(:sun) and action == :rest {
    @charge > old @charge or @charge == full_charge
  }

  next = @prospect(action)
  if next.charge == 0 {
    @rescue()
    return :rescued
  }

  @chart.survey(@world.ground, next.position)
  @position = next.position
  @charge = next.charge
  @turn += 1
  :done
}

fn Expedition.rescue(edit self) {
  @position = @world.lander
  @charge = full_charge
  @turn += rescue_days * turns_per_day
  @rescues += 1
}
