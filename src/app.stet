// The state of the interface, and what the player can do to it.
import random
import ./landscape
import ./sky { Turn }
import ./terrain { Cell, Heading, Terrain }

pub data App { ground: Terrain, position: Cell, turn: Turn = 0 }

pub fn App.new(seed: u32) -> App {
  var rng = random.new(seed)
  land = landscape.generate(edit rng)
  App { ground: land.ground, position: land.summit }
}

pub fn App.walk(edit self, heading: Heading) {
  @position = @position.neighbor(heading) else return
  @rest()
}

pub fn App.rest(edit self) { @turn += 1 }
