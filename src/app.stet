// The state of the interface, and what the player can do to it.
import random
import ./landscape
import ./terrain { Cell, Heading, Terrain }

pub data App { ground: Terrain, position: Cell }

pub fn App.new(seed: u32) -> App {
  var rng = random.new(seed)
  land = landscape.generate(edit rng)
  App { ground: land.ground, position: land.summit }
}

pub fn App.walk(edit self, heading: Heading) {
  if @position.neighbor(heading) is some(next) { @position = next }
}
