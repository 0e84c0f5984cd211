// The warnings that she would be left with no sure way to sunlight.
import random
import system { FakeDisk, FakeLog }
import ./app { App }
import ./expedition { Expedition }
import ./fixtures { plain_with_hills }
import ./movement { Action }
import ./route_search { RouteSearch }
import ./player { landed, landed_on, on_the_plain, press, shows, sidebar_lines }
import ./sky { Body, Turn }
import ./suit { Charge }
import ./terrain { Cell, Heading, Terrain }
import ./world

with Fs, Disk, FileInfo, FileControl = FakeDisk.new(), Log = FakeLog.new()

const go_ahead = "Press d to drill."
const think_twice = "After drilling you'd have no sure way to sunlight."
const running_low = "Your suit is running low, and drilling may leave it flat."
const no_way = "No sure way to sunlight"

test "she isn't told to drill when that would leave her no sure way to sunlight" {
  (rests, charge, advice) =
    each((19, 42, go_ahead), (20, 40, think_twice), (24, 32, think_twice), (25, 30, running_low))
  var state = landed()
  screen = press(edit state, "l" + "j".repeat(13) + " ".repeat(rests))
  expect state.trek.charge == charge and screen.lines()[22] == "This is site 3. {advice}"
}

test "d still drills after that warning" {
  var state = landed()
  screen = press(edit state, "l" + "j".repeat(13) + " ".repeat(20) + "d")
  expect shows(screen, "Day 5, 09:00", 16) and state.trek.samples[2] == :logged
}

// The plan's charge, its verdict, and the line under that.
fn verdict(screen: Str) -> List<Text> {
  lines = sidebar_lines(screen)
  [lines[2], lines[6], lines[7]]
}

test "a safe plan that ends with no sure way to sunlight says so, and is still followed" {
  var state = landed()
  screen = press(edit state, "l" + "j".repeat(10) + "pjjjd" + " ".repeat(19))
  expect verdict(screen) == ["Suit 18%", "Safe", ""]
  expect verdict(press(edit state, " ")) == ["Suit 16%", "Safe", no_way]
  expect verdict(press(edit state, "\x08")) == ["Suit 18%", "Safe", ""]
  expect verdict(press(edit state, " ".repeat(9))) == ["Suit 0%", "Flat by turn 32", ""]
  expect press(edit state, "\x7f\r").contains("Followed 31 of 31.")
  expect verdict(press(edit state, "p")) == ["Suit 2%", "Safe", no_way]
}

test "a full plan has no warning if all that the way to sunlight lacks is room" {
  set_time_limit(120s)
  var state = landed()
  screen = press(edit state, "ph" + "t".repeat(239))
  expect verdict(screen) == ["Suit 96%", "Safe", ""] and screen.lines()[4].ends_with("hidden")
  expect screen.contains("240 of 240 entries")
  expect press(edit state, "s").contains("no way to certain sunlight")
}

test "the help says how far a safe plan is safe, and fits" {
  var state = App.begin(u32.max_value())
  help = press(edit state, "")
  expect help.contains(`"Safe" covers only the plan's own turns.`)
  expect help.contains("Drill all 8") and help.contains("Press Enter") and not help.contains("…")
}

test "neither warning shows anything of unmapped ground" {
  set_time_limit(120s)
  var state = on_the_plain(), other = landed_on(plain_with_hills(column: 50, row: 1))
  var seen = Set<Text>()

  // She waits in the pit. Beside it the plain is really sunlit, and the hills really shade it.
  for key in ("l" + " ".repeat(46)).chars {
    for keys in ["{key}", "pd", "c", "p"] {
      (screen, other_screen) = (press(edit state, keys), press(edit other, keys))
      expect state.message == other.message and verdict(screen) == verdict(other_screen)
      seen.extend(
        [go_ahead, think_twice, no_way]
          .filter(words => screen.contains(words))
          .map(words => "{words}")
      )
    }
  }

  expect state.trek.chart == other.trek.chart and seen.size == 3
}

// A slow model, which shares nothing with plans. It plays by the real rules on the worst ground
// that fits her map, and tries every way that keeps to that map.
fn can_reach_sunlight(trek: Expedition, first: [Action]) -> Bool {
  worst = Terrain { heights: trek.chart.heights.map(height => height else 2000) }
  var (cell, charge, turn): (Cell, Charge, Turn) = (trek.position, trek.charge, trek.turn)
  for action in first {
    next =
      movement.prospect(worst, cell, charge, turn, action) else panic("she left the survey area")
    if next.charge == 0 { return false }
    (cell, charge, turn) = (next.position, next.charge, turn + 1)
  }

  var states: List<(Cell, Charge)> = [(cell, charge)]
  while not states.is_empty() {
    if states.any(((at, _)) => Body.sun.is_in_view(worst, at, turn)) { return true }
    var later = Set<(Cell, Charge)>()
    for (at, left) in states {
      for action in Heading.all.map(heading => Action.walk(heading)) + [Action.rest] {
        next = movement.prospect(worst, at, left, turn, action) else continue
        if next.charge > 0 and trek.chart.at(next.position) is not none {
          later.add((next.position, next.charge))
        }
      }
    }

    (states, turn) = (later.keys(), turn + 1)
  }

  false
}

// She has come to the site by the quickest route.
fn arrived_at(start: Expedition, edit search: RouteSearch, site: Cell) -> App {
  var state = App { trek: start }
  route = search.route_to(site) else panic("there's no route")
  for stop in route.stops[1..route.drilling_turn] { state.act_by_hand(stop.action) }
  state
}

test "at any site and charge, she's told to drill exactly when she could then reach sunlight" {
  set_time_limit(120s)
  start = Expedition.new(world.generate(each(1, 2, 3)))
  var search = RouteSearch.new(start.world.ground, start.world.lander), seen = Set<Text>()
  for site in start.world.sites {
    var state = arrived_at(start, edit search, site.cell)
    for _ in 0..40 {
      advice = if state.trek.charge <= 30 {
        running_low
      } else if can_reach_sunlight(state.trek, [:drill]) {
        go_ahead
      } else {
        think_twice
      }

      seen.add(advice)
      expect state.message.text().ends_with(advice)
      if advice == running_low { break }
      if advice == go_ahead {
        var drilled = copy state
        _ = press(edit drilled, "dps\r")
        expect drilled.trek.sees(:sun) and drilled.trek.count(:logged) == 1
      }

      state.act_by_hand(:rest)
    }
  }

  expect seen.size == 3
}

test "whatever she drafts, a safe plan has the warning exactly when it would strand her" {
  set_time_limit(120s)
  seed = each(1, 2, 3)
  var state = App { trek: Expedition.new(world.generate(u32(seed))), view: :plan(:sun) }
  var rng = random.new(seed), seen = Set<(Bool, Bool)>()
  for _ in 0..12 {
    // She wanders off in two directions, and lingers until the plan isn't safe, or is long.
    state.revise(:clear)
    for _ in 0..2 {
      heading = Heading.all[rng.below(4)]
      for _ in 0..rng.below(14) { state.revise(:add(:act(:walk(heading)))) }
    }

    for _ in 0..12 {
      [_, shown, warning] = verdict(press(edit state, "")) else panic("there are three lines")
      actions =
        state.draft.entries.filter_map(entry => if entry is :act(action) { action } else { none })
      is_stranded = shown == "Safe" and not can_reach_sunlight(state.trek, actions)
      expect warning == if is_stranded { no_way } else { "" }
      seen.add((shown == "Safe", is_stranded))
      if shown != "Safe" { break }
      for _ in 0..1 + rng.below(8) { state.revise(:add(:act(:rest))) }
    }
  }

  expect seen.size == 3
}
