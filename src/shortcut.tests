import random
import ./expedition { Expedition }
import ./fixtures { after }
import ./projection { Entry, Waypoint }
import ./terrain { Cell, Heading }
import ./world

// A slow model of the search, which keeps every charge that she could have in each cell.
// Returns the fewest turns, and the highest worst case after that many.
fn model(known: Knowledge, from: Waypoint, body: Body, room: Size) -> (Int, Int)? {
  var points = [from].filter(point => point.worst > 0)
  entries = Heading.all.map(heading => Entry.act(:walk(heading))) + [Entry.act(:rest)]
  for turns in 1..=room {
    var next = Set<Waypoint>()
    for point in points {
      for entry in entries {
        reached = known.after(point, entry) else continue
        if reached.worst > 0 { next.add(Waypoint { ..reached, best: 100 }) }
      }
    }

    points = next.keys()
    goals = points.filter(point => known.outlook(body, point.cell, point.turn) == :clear)
    if goals.map(point => point.worst).max() is some(worst) { return (turns, worst) }
  }

  none
}

test "a shortcut is as short as any, and then leaves as much charge as any" {
  set_time_limit(120s)
  (seed, body) = (each(1, 2, 3), each(Body.all))
  known = Knowledge.of(Expedition.new(world.generate(u32(seed))))
  var rng = random.new(seed), found = 0, missed = 0
  for _ in 0..30 {
    // She wanders off in two directions, and lingers.
    var draft = Plan()
    (first, second) = (Heading.all[rng.below(4)], Heading.all[rng.below(4)])
    for action in [Action.walk(first), :walk(second), :rest] {
      for _ in 0..rng.below(if action == :rest { 60 } else { 14 }) {
        draft.add(known, :act(action)) catch _ { break }
      }
    }

    (before, from) = (copy draft.entries, known.project(draft.entries).end())
    if known.outlook(body, from.cell, from.turn) == :clear {
      expect seek(edit draft, known, body) fails :already_there(_)
      expect draft.entries == before
    } else if model(known, from, body, draft.room()) is some((turns, worst)) {
      seek(edit draft, known, body)
      way = known.project(draft.entries)
      expect draft.entries.size == before.size + turns and draft.entries[..before.size] == before
      expect way.end().worst == worst and way.verdict() == :safe
      expect known.outlook(body, way.end().cell, way.end().turn) == :clear
      found += 1
    } else {
      expect seek(edit draft, known, body) fails :no_way(_)
      expect draft.entries == before
      missed += 1
    }
  }

  expect found > 0 and missed > 0
}

// On seed 1, five steps west leave her 4 turns from sunlight.
fn in_the_shade(known: Knowledge, transmissions: Size) -> Plan {
  var draft = Plan()
  for _ in 0..transmissions { draft.add(known, :transmit) }
  for _ in 0..5 { draft.add(known, :act(:walk(:west))) }
  draft
}

test "a shortcut may fill the plan, and no more" {
  known = Knowledge.of(Expedition.new(world.generate(1)))
  var tight = in_the_shade(known, 232), exact = in_the_shade(known, 231)
  expect seek(edit tight, known, :sun) fails :no_way(:sun)
  seek(edit exact, known, :sun)
  expect exact.entries.size == 240 and tight.entries.size == 237
  expect recharge(edit exact, known) fails :no_rest

  var roomy = in_the_shade(known, 229)
  seek(edit roomy, known, :sun)
  recharge(edit roomy, known)
  expect roomy.entries.size == 240 and known.project(roomy.entries).end().worst == 81
}

test "she doesn't wait for sunlight that's uncertain, or with a suit that may be flat" {
  known = Knowledge.of(after([]))
  var draft = Plan()
  draft.add(known, :act(:walk(:west)))
  expect known.project(draft.entries).end().worst == 96
  expect recharge(edit draft, known) fails :no_rest

  while known.outlook(:sun, Cell { x: 29, y: 20 }, draft.entries.size + 1) != :clear {
    draft.add(known, :act(:rest))
  }

  draft.remove_last()
  draft.add(known, :act(:drill))
  expect known.project(draft.entries).verdict() is :may_run_flat(_)
  expect recharge(edit draft, known) fails :no_rest
  expect seek(edit draft, known, :sun) fails :no_way(:sun)
}
