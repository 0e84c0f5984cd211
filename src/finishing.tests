import ./movement { Action }
import ./world

// A key that's held down for a while.
data Blunder { action: Action, repeats: u8 }
type Blunders = List<Blunder> where it.size <= 6

test "wherever she has got to, the expedition can be finished" (seed: u32, blunders: Blunders) {
  set_time_limit(120s)
  var trek = Expedition.new(world.generate(seed))
  for blunder in blunders {
    for _ in 0..blunder.repeats % 40 {
      _ = trek.act(blunder.action) catch _ { break }
    }
  }

  finish(edit trek, trek.world.find_routes() else panic("a site is out of reach"))
  expect trek.count(:banked) == 8
}
