import ./fixtures { after }
import ./terrain { Heading }
import ./world

fn rests(count: Size) -> List<Entry> { List.filled(count, Entry.act(:rest)) }

// On the plain, the Sun is uncertain for the first few days, and the pit is known to be dark.
fn project_on_the_plain(entries: [Entry]) -> Projection { Knowledge.of(after([])).project(entries) }

test "an empty plan ends where she is" {
  way = project_on_the_plain([])
  expect way.end() == Waypoint { cell: fixtures.lander, turn: 0, worst: 100, best: 100 }
  expect way.turns() == 0 and way.lowest_charge() == 100 and way.verdict() == :safe
}

test "the worst case takes an uncertain turn as shadow, and the best as sunlight" {
  way = project_on_the_plain([:act(:walk(:west)), :act(:drill), :transmit, :act(:rest)])
  expect way.waypoints.map(point => (point.worst, point.best))
    == [(100, 100), (96, 100), (72, 83), (72, 83), (70, 88)]
  expect way.turns() == 3 and way.lowest_charge() == 70
}

test "the verdict counts turns and not entries, and sunlight doesn't revive a flat suit" {
  into_pit: List<Entry> = [:transmit, :act(:walk(:east))]
  expect project_on_the_plain(into_pit + rests(47)).verdict() == :safe
  expect project_on_the_plain(into_pit + rests(48)).verdict() == :flat(49)

  way = project_on_the_plain(into_pit + rests(48) + [:act(:walk(:west))] + rests(20))
  expect way.verdict() == :flat(49) and way.end().best == 0 and way.end().worst == 0
}

test "a step off her map, or off the edge, leads nowhere" {
  known = Knowledge.of(after([]))
  expect known.leg(Cell { x: 30, y: 3 }, :walk(:north)) == (Cell { x: 30, y: 2 }, 2)
  expect known.leg(Cell { x: 30, y: 2 }, :walk(:north)) is none
  expect Knowledge.of(after([:walk(:south)])).leg(Cell { x: 30, y: 39 }, :walk(:south)) is none
}

test "on real ground, her charge keeps between the two cases" {
  var trek = Expedition.new(world.generate(each(1, 2, 3)))
  heading = each(Heading.all)
  known = Knowledge.of(trek)
  var point = known.start
  for turn in 0..120 {
    action = if turn < 24 and turn % 3 == 0 { Action.walk(heading) } else { Action.rest }
    point = known.after(point, :act(action)) else break
    if trek.act(action) == :rescued {
      expect point.worst == 0
      break
    }

    expect point.cell == trek.position and point.turn == trek.turn
    expect point.worst <= trek.charge <= point.best
  }

  expect point.turn > 6
}
