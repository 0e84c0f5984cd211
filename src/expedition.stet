// The game's state and rules. This module knows nothing about the screen or the disk.
import bytes { Bytes }
import ./chart { Chart }
import ./movement { Action, Prospect, charge_gain, destination }
import ./sight
import ./sky { Body, Turn, turns_per_day }
import ./suit { Charge, full_charge }
import ./terrain { Cell }
import ./world { World }

pub const rescue_days = 10

// Each site has one sample, which is in exactly one of these states, so it can't be counted twice.
pub type Sample = in_ground | logged | banked

pub type Expedition {
  pub readonly world: World,
  pub readonly chart: Chart,
  pub readonly position: Cell,
  // One for each of the world's sites.
  pub readonly samples: List<Sample>,
  pub readonly turn: Turn = 0,
  pub readonly charge: Charge = full_charge,
  pub readonly rescues: Size = 0,
}
  claim @samples.size == @world.sites.size
  // Her map is true, which is what a forecast needs in order to be.
  claim @chart.fits(@world.ground)
  // She is never left stranded with a flat suit.
  claim @charge > 0
  // Nothing that she does changes the world, takes back a banked sample or erases part of her map.
  claim every method { keeps_gains(old self, self) }

pub spec fn keeps_gains(before: Expedition, after: Expedition) -> Bool {
  after.world == before.world
    and (every i, sample in before.samples { sample != :banked or after.samples[i] == :banked })
    and (every i, height in before.chart.heights {
      height is none or after.chart.heights[i] == height
    })
}

pub Expedition is Bytes { is_saved = true }

// What taking a turn back restores. Her map isn't here, since she keeps that.
pub type Standing {
  pub readonly position: Cell,
  pub readonly turn: Turn,
  pub readonly charge: Charge,
  pub readonly samples: List<Sample>,
}
  claim @charge > 0

pub type Outcome = done | rescued

pub table Refusal | message: Str {
  at_edge         | "The survey area ends here."
  no_site         | "There's nothing to drill for here."
  already_drilled | "You already have this site's sample."
  no_contact      | "No signal: the ground hides Earth from here."
  banked_since    | "You've banked a sample since your last turn, so it can't be taken back."
}

pub fn Expedition.new(take place: World) -> Expedition {
  claim result.world == old place and result.position == result.world.lander
  claim result.turn == 0 and result.charge == 100 and result.rescues == 0
  claim every sample in result.samples { sample == :in_ground }

  var map = Chart.blank()
  map.survey(place.ground, place.lander)
  samples = List.filled(place.sites.size, Sample.in_ground)
  Expedition { position: place.lander, world: place, chart: map, samples }
}

pub fn Expedition.sees(self, body: Body) -> Bool {
  claim result == sight.is_in_view(@world.ground, @position, body.direction(@turn))

  body.is_in_view(@world.ground, @position, @turn)
}

pub fn Expedition.count(self, state: Sample) -> Size { @samples.count(sample => sample == state) }

pub fn Expedition.is_complete(self) -> Bool { @samples.all(sample => sample == :banked) }

// The index of the site that she stands on.
pub fn Expedition.site_here(self) -> Size? {
  claim (result is none) == every site in @world.sites { site.cell != @position }
  claim if result is some(i) { i < @world.sites.size and @world.sites[i].cell == @position }

  @world.sites.find_where(site => site.cell == @position)
}

pub fn Expedition.prospect(self, action: Action) -> Prospect {
  claim succeeds == @allows(action)
  claim if succeeds {
    result.position == destination(@position, action)
      and result.charge == max(@charge_left(action), 0)
  }

  if action == :drill {
    site = @site_here() else fail Refusal.no_site
    if @samples[site] != :in_ground { fail Refusal.already_drilled }
  }

  movement.prospect(@world.ground, @position, @charge, @turn, action) else fail Refusal.at_edge
}

pub fn Expedition.act(edit self, action: Action) -> Outcome {
  claim succeeds == (old self).allows(action)
  claim if fails { identical(self, old self) }

  // She is rescued exactly when the action would leave her suit flat.
  claim if succeeds {
    (result == :rescued) == ((old self).charge_left(action) <= 0)
  }

  // Otherwise it takes one turn, and leaves her where she asked to be, at the stated price.
  claim if succeeds and result == :done {
    @turn == old @turn + 1
      and @position == destination(old @position, action)
      and @charge == (old self).charge_left(action)
      and @rescues == old @rescues
  }

  // She maps what she can from there, which is nothing more if she has been there before.
  claim if succeeds and result == :done {
    @chart.covers(@world.ground, @position)
      and (@chart == old @chart or not (old @chart).covers(@world.ground, @position))
  }

  // Drilling logs the sample at her feet, and no other.
  claim if succeeds and result == :done and action == :drill {
    (old self).site_here() is some(site) and @samples == (old @samples).with_item_at(site, :logged)
  }

  // Short of a rescue, a turn in shadow always drains her suit, and a rest in sunlight charges it.
  claim if succeeds and result == :done and not @sees(:sun) { @charge < old @charge }
  claim if succeeds and result == :done and @sees(:sun) and action == :rest {
    @charge > old @charge or @charge == full_charge
  }

  // Only a transmission banks a sample, and nothing undoes that.
  claim @samples.size == old @samples.size
  claim every i in 0..@samples.size { (@samples[i] == :banked) == ((old @samples)[i] == :banked) }

  // Short of a rescue, a sample changes only by being drilled from the ground that she stands on.
  claim if succeeds and result == :done {
    every i in 0..@samples.size {
      @samples[i] == (old @samples)[i]
        or (action == :drill and @world.sites[i].cell == @position and @samples[i] == :logged)
    }
  }

  // A rescue leaves her at the lander, carrying nothing. It never comes while the suit is over half
  // full, and she can always rest.
  claim if succeeds and result == :rescued {
    @position == @world.lander and not @samples.has(:logged) and old @charge <= full_charge / 2
  }

  claim if action == :rest { succeeds }

  // It takes ten days, fills her suit and is counted.
  claim if succeeds and result == :rescued {
    @turn == old @turn + 80 and @charge == 100 and @rescues == old @rescues + 1
  }

  next = @prospect(action)
  if next.charge == 0 {
    @rescue()
    return :rescued
  }

  if action == :drill and @site_here() is some(site) { @samples[site] = :logged }
  @chart.survey(@world.ground, next.position)
  @position = next.position
  @charge = next.charge
  @turn += 1
  :done
}

// She can't walk off the edge, or drill where there's no sample in the ground.
pub spec fn Expedition.allows(self, action: Action) -> Bool {
  destination(@position, action) is not none
    and (action != :drill or (@site_here() is some(site) and @samples[site] == :in_ground))
}

pub spec fn Expedition.charge_left(self, action: Action) -> Int {
  min(@charge + charge_gain(@world.ground, @position, @turn, action), 100)
}

// The samples that she hadn't sent spoil, and can be drilled again.
fn Expedition.rescue(edit self) {
  @samples = @samples.map(sample => if sample == :logged { Sample.in_ground } else { sample })
  @position = @world.lander
  @charge = full_charge
  @turn += rescue_days * turns_per_day
  @rescues += 1
}

pub fn Expedition.standing(self) -> Standing {
  Standing { position: @position, turn: @turn, charge: @charge, samples: @samples }
}

// Puts her back as she stood earlier in this expedition, unless that would unbank a sample.
pub fn Expedition.go_back(edit self, earlier: Standing) {
  require earlier.samples.size == @samples.size

  // It's refused only if something other than drilling has happened to a sample.
  claim succeeds == every i, sample in old @samples {
    sample == earlier.samples[i] or (earlier.samples[i] == :in_ground and sample == :logged)
  }

  claim if fails { identical(self, old self) }
  claim if succeeds {
    @standing() == earlier and @chart == old @chart and @rescues == old @rescues
  }

  // All that it can do to a sample is to put a logged one back in the ground.
  claim every i, sample in old @samples {
    @samples[i] == sample or (sample == :logged and @samples[i] == :in_ground)
  }

  for i, sample in @samples {
    was_drilled = earlier.samples[i] == :in_ground and sample == :logged
    if sample != earlier.samples[i] and not was_drilled { fail Refusal.banked_since }
  }

  @position = earlier.position
  @turn = earlier.turn
  @charge = earlier.charge
  @samples = earlier.samples
}

// Banks the logged samples, and returns how many there were. It takes no time and no charge.
pub fn Expedition.bank(edit self) -> Size {
  claim succeeds == (old self).sees(:earth)
  claim if fails { identical(self, old self) }
  claim if succeeds {
    is_banked_from(old self, self) and result == (old self).count(:logged)
  }

  if not @sees(:earth) { fail Refusal.no_contact }
  sent = @count(:logged)
  @samples = @samples.map(sample => if sample == :logged { Sample.banked } else { sample })
  sent
}

// Every logged sample is now banked, and nothing else has changed.
pub spec fn is_banked_from(before: Expedition, after: Expedition) -> Bool {
  after.samples.size == before.samples.size
    and (every i in 0..after.samples.size {
      match before.samples[i] {
        :in_ground => after.samples[i] == :in_ground
        :logged | :banked => after.samples[i] == :banked
      }
    })
    and identical(after, Expedition { ..before, samples: after.samples })
}
