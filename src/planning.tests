// Plans as a player meets them: by keys, on a screen of 80 by 24.
import system { FakeDisk, FakeLog }
import ./app { App }
import ./fixtures { plain_with_hills, plain_with_pit }
import ./player { landed, landed_on, lists, on_the_plain, press, shows }
import ./projection { Knowledge }
import ./radio
import ./sky { Body }
import ./terrain { Cell }

with Fs, Disk, FileInfo, FileControl = FakeDisk.new(), Log = FakeLog.new()

const escape = "\x1b"
const backspace = "\x7f"
const ctrl_h = "\x08"

// How far east and south of `origin` the plan ends.
fn offset(state: App, origin: Cell) -> (Int, Int) {
  end = Knowledge.of(state.trek).project(state.draft.entries).end().cell
  (end.x - origin.x, end.y - origin.y)
}

test "a plan shows the range of her charge, and drafting it changes nothing in the game" {
  var state = landed(1)
  var screen = press(edit state, "p" + "l".repeat(14))
  expect lists(screen, ["Plan: 14 turns", "Day 2, 18:00", "Suit 61 to 88%", "Lowest 61%", "Safe"])
  expect screen.count("°  uncertain") == 2

  screen = press(edit state, "l")
  expect screen.contains("That ground is unmapped.") and lists(screen, ["Plan: 14 turns"])
  expect press(edit state, "p").contains("Day 1, 00:00") and state.trek == landed(1).trek
  expect press(edit state, "q") == "quit"
  expect lists(press(edit state, "p"), ["Plan: 14 turns"])

  screen = press(edit state, "\r")
  expect screen.contains("Day 2, 18:00") and screen.contains(" 88%")
  expect screen.contains("Followed 14 of 14. That's the whole plan.")
  expect state.draft.entries == [] and offset(state, state.trek.world.lander) == (14, 0)
}

test "a transmission out of sight of Earth, and a drilling with no sample, are refused" {
  var state = landed(1)
  screen = press(edit state, "pllll")
  expect lists(screen, ["Plan: 4 turns", "Suit 100%"]) and screen.lines()[5].ends_with("hidden")
  expect press(edit state, "t").contains("Earth is forecast to be hidden")
  expect press(edit state, "d").contains("no sample to drill") and state.draft.entries.size == 4

  expect lists(press(edit state, "rt"), ["Plan: 6 turns", "7 of 240 entries"])
  expect state.draft.entries[4..] == [:act(:walk(:west)), :act(:walk(:west)), :transmit]
}

test "a plan takes 240 entries, and a rest by hand discards it" {
  set_time_limit(120s)
  var state = landed(1)
  expect lists(press(edit state, "pllllc"), ["Plan: 0 turns", "Day 1, 00:00"])
  expect lists(press(edit state, " ".repeat(240)), ["Plan: 240 turns", "Day 31, 00:00"])
  expect press(edit state, " ").contains("The plan is full.") and state.draft.entries.size == 240
  expect lists(press(edit state, "{escape} p"), ["Plan: 0 turns", "Day 1, 03:00"])
}

test "a flat plan takes no more, until its last entry is removed" {
  var state = landed(1)
  expect press(edit state, "l" + "j".repeat(10)).contains(" 92%")
  expect lists(press(edit state, "pjjjd" + " ".repeat(28)), ["Flat by turn 32", "Suit 0%"])
  expect press(edit state, " ").contains("already leaves your suit flat")
  screen = press(edit state, "\r")
  expect screen.contains("Followed 0 of 32. What's left would run your suit flat.")
  expect screen.contains(" 92%") and state.trek.turn == 11
  expect lists(press(edit state, "p{backspace}"), ["Plan: 31 turns", "Suit 2%", "Safe"])
  expect press(edit state, "s").contains("no way to certain sunlight")
  expect state.draft.entries.size == 31
}

test "only a walk, a rest or a drilling that really happens discards the plan" {
  (before, keys, size) = each(
    ("", "k", 0),
    ("", " ", 0),
    ("h", "d", 0),
    ("", "d", 2),
    ("", "t", 2),
    ("", "f>lf", 2),
    ("k".repeat(20), "k", 2),
  )
  var state = on_the_plain()
  _ = press(edit state, "{before}pjjp{keys}")
  expect state.draft.entries.size == size and state.view == :trek
}

test "s finds sunlight, and w waits there until her suit is full" {
  var state = landed(1)
  shaded = press(edit state, "phhhhh")
  expect lists(shaded, ["Plan: 5 turns", "Suit 80%"]) and shaded.lines()[4].ends_with("hidden")
  expect press(edit state, "w").contains("No rest to add") and state.draft.entries.size == 5
  expect lists(press(edit state, "s"), ["Plan: 9 turns", "Suit 71%"])
  expect offset(state, state.trek.world.lander) == (-4, -3)
  expect press(edit state, "s").contains("already ends in certain sunlight")
  expect state.draft.entries.size == 9
  expect lists(press(edit state, "w"), ["Plan: 15 turns", "Suit 100%", "Lowest 68%"])
}

test "r finds the way from a crater to a view of Earth" {
  var state = landed(1)
  expect lists(press(edit state, "l" + "j".repeat(10) + "pjjjd"), ["Plan: 4 turns", "Suit 56%"])
  site = state.trek.world.sites[2].cell
  expect offset(state, site) == (0, 0) and press(edit state, "d").contains("no sample to drill")
  expect lists(press(edit state, "r"), ["Plan: 10 turns", "Suit 29%"])
  expect offset(state, site) == (-5, -1)
  expect press(edit state, "r").contains("already ends with a certain view of Earth")

  screen = press(edit state, "t\r")
  expect screen.contains("Day 3, 15:00") and screen.contains(" 29%")
  expect screen.contains("Banked 1 of 8") and screen.contains("1 new sample banked")
  expect radio.load("save") == state.trek and not state.has_unsaved_progress()
}

test "no key in the plan shows anything of unmapped ground" {
  set_time_limit(120s)
  var state = on_the_plain(), other = landed_on(plain_with_hills(column: 49, row: 1))
  expect state.trek.chart == other.trek.chart
  expect Body.all.all(body => state.trek.sees(body) and not other.trek.sees(body))
  for key in ("ptescrchdtwsw" + "ce" + "l".repeat(19) + "tsrc" + "k".repeat(19) + "trs").chars {
    expect press(edit state, "{key}") == press(edit other, "{key}")
  }
}

fn to_site_8(rests: Size) -> Text { "phhh" + "k".repeat(17) + "d" + " ".repeat(rests) }

test "a plan that may run flat is followed, as long as the next entry can't" {
  var state = landed(2)
  drafted = press(edit state, to_site_8(10))
  expect lists(drafted, ["Plan: 31 turns", "Suit 0 to 100%", "May run flat at turn 29"])
  screen = press(edit state, "\r")
  expect screen.contains("Day 4, 21:00") and screen.contains(" 27%")
  expect screen.contains("Followed 31 of 31.") and state.trek.samples[7] == :logged
  expect screen.contains("Your suit is running low. Find sunlight!")
}

test "she stops as soon as the ground that she maps shows that the plan is flat" {
  var state = landed(2)
  drafted = press(edit state, to_site_8(25))
  expect lists(drafted, ["Plan: 46 turns", "Suit 0 to 100%", "May run flat at turn 29"])
  screen = press(edit state, "\r")
  expect screen.contains("Day 1, 09:00") and screen.contains(" 88%")
  expect screen.contains("Followed 3 of 46. What's left would run your suit flat.")
  expect lists(press(edit state, "p"), ["Plan: 43 turns", "Flat by turn 42"])
}

test "she stops before an entry that could leave her suit flat" {
  var state = on_the_plain()
  expect press(edit state, "l" + " ".repeat(40) + "p  k ").contains("May run flat at turn 3")
  screen = press(edit state, "\r")
  expect screen.contains("Followed 2 of 4. The next could run your suit flat.")
  expect state.trek.charge == 12 and state.draft.entries == [:act(:walk(:north)), :act(:rest)]
}

test "she stops after a transmission that finds no signal" {
  var state = landed(2)
  drafted = press(edit state, "p" + "k".repeat(12))
  expect drafted.lines()[5].ends_with("uncertain")
  expect lists(press(edit state, "tj"), ["Plan: 13 turns", "Suit 66 to 94%"])
  screen = press(edit state, "\r")
  expect screen.contains("Day 2, 12:00") and screen.contains(" 92%")
  expect screen.contains("Followed 13 of 14. The transmission failed.")
  expect screen.contains("No signal") and Fs.files.is_empty()
  expect state.draft.entries == [:act(:walk(:south))]
}

test "a save that fails stops her too, and she is told why" {
  var state = on_the_plain()
  Fs.free_bytes = 0
  screen = press(edit state, "phdtl\r")
  expect screen.contains("Followed 3 of 4. The transmission failed.")
    and screen.contains("Not sent")
  expect state.trek.count(:logged) == 1 and state.has_unsaved_progress()
}

test "a transmission at the end of a plan doesn't hide the warning of a low suit" {
  var shaded = plain_with_pit()
  for y in 14..terrain.rows { shaded.ground.set(Cell { x: 32, y }, 2000) }
  var state = landed_on(shaded)
  (rests, is_low) = each((34, false), (35, true))
  screen = press(edit state, "p{" ".repeat(rests)}t\r")
  expect screen.contains("Game saved") and screen.contains("running low") == is_low
}

test "she stops at the transmission that wins, and that Enter doesn't close the report" {
  var state = on_the_plain()
  expect press(edit state, "phdtlldhtkk\r").contains("Survey complete")
  expect press(edit state, "\r").contains("Followed 8 of 10. Every sample is banked.")
  expect state.draft.entries.size == 2 and state.trek.position == fixtures.lander
}

test "an empty plan goes nowhere, and Enter follows a plan only while it's open" {
  var state = on_the_plain()
  expect press(edit state, "p\r").contains("The plan is empty.") and state.view == :trek
  _ = press(edit state, "pkkp\r")
  expect state.trek.turn == 0 and state.draft.entries.size == 2
}

test "the help gives the plan's keys, and closing it leaves the plan open and unwalked" {
  var state = on_the_plain()
  help = press(edit state, "pkk?")
  expect help.contains("p  plan") and help.contains("Enter follows the plan")
  expect help.contains("Drill all 2") and help.contains("Press Enter") and not help.contains("…")
  expect lists(press(edit state, each("\r", escape)), ["Plan: 2 turns"]) and state.trek.turn == 0
}

test "the plan's map stays as it is under the quit box, and is the Sun's when it's reopened" {
  var state = landed(1)
  expect press(edit state, "hpellq").contains("You would lose 1 ")
  expect lists(press(edit state, "n"), ["Plan: 2 turns", "Map: Earth forecast"])
  expect lists(press(edit state, "pp"), ["Plan: 2 turns", "Map: Sun forecast"])
}

test "what the last entry would have told her takes the place of the hints, until her next key" {
  var state = landed(1)
  hints = copy press(edit state, "").lines()[23]
  var screen = press(edit state, "l" + "j".repeat(10) + "pjjj" + " ".repeat(20) + "\r")
  expect shows(screen, "Day 5, 06:00", 40)
  expect screen.lines()[22..] == [
    "Followed 23 of 23. That's the whole plan.",
    "This is site 3. After drilling you'd have no sure way to sunlight.",
  ]

  screen = press(edit state, "u")
  expect shows(screen, "Day 5, 03:00", 42) and hints.starts_with("arrows walk")
  expect screen.lines()[22..] == ["Took back the last turn.", hints]
}

test "Backspace removes an entry on a terminal that sends Ctrl-H for it" {
  var state = landed(1)
  expect lists(press(edit state, "pll{ctrl_h}"), ["Plan: 1 turn"])
}
