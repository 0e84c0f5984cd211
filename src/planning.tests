// Plans as a player meets them: by keys, on a screen of 80 by 24.
import system { FakeDisk, FakeLog }
import extra/term_ui as ui
import ./app { App }
import ./expedition { Expedition }
import ./fixtures { plain_with_pit }
import ./view

with Fs, Disk, FileInfo, FileControl = FakeDisk.new(), Log = FakeLog.new()

const escape = "\x1b"
const backspace = "\x7f"

// Types the keys, and returns the text on the screen.
fn press(edit state: App, keys: Str) -> Text {
  var session = ui.Session.new((80, 24))
  session.send_keys(keys, uses_alt: false)
  session
    .render((edit provider) => with ui.View = edit provider { view.show(edit state, "save") })
    .text()
}

// Whether each phrase is a whole line of the sidebar.
fn lists(screen: Str, phrases: [Str]) -> Bool {
  beside_map = screen.lines().map(
    line => line.char_list()
      .last_items(max(line.char_count() - 55, 0))
      .map(char => "{char}")
      .join("")
  )
  phrases.all(phrase => beside_map.has(phrase))
}

fn landed(seed: u32) -> App {
  var state = App.begin(seed)
  _ = press(edit state, "\r")
  state
}

fn on_the_plain() -> App { App { trek: Expedition.new(plain_with_pit()) } }

test "a plan shows the range of her charge, and drafting it changes nothing in the game" {
  var state = landed(1)
  var screen = press(edit state, "p" + "l".repeat(14))
  expect lists(screen, ["Plan: 14 turns", "Day 2, 18:00", "Suit 61 to 88%", "Lowest 61%", "Safe"])
  expect screen.count("°  uncertain") == 2

  screen = press(edit state, "l")
  expect screen.contains("That ground is unmapped.") and lists(screen, ["Plan: 14 turns"])
  expect press(edit state, "p").contains("Day 1, 00:00") and state.trek == landed(1).trek
  expect not press(edit state, "q").contains("Quit without saving?")
  expect lists(press(edit state, "p"), ["Plan: 14 turns"])
}

test "a transmission out of sight of Earth, and a drilling with no sample, are refused" {
  var state = landed(1)
  screen = press(edit state, "pllll")
  expect lists(screen, ["Plan: 4 turns", "Suit 100%"]) and screen.lines()[5].ends_with("hidden")
  expect press(edit state, "t").contains("Earth is forecast to be hidden")
  expect press(edit state, "d").contains("no sample to drill") and state.draft.entries.size == 4
}

test "a plan takes 240 entries, and a rest by hand discards it" {
  set_time_limit(120s)
  var state = landed(1)
  expect lists(press(edit state, "pllllc"), ["Plan: 0 turns", "Day 1, 00:00"])
  expect lists(press(edit state, " ".repeat(240)), ["Plan: 240 turns", "Day 31, 00:00"])
  expect press(edit state, " ").contains("The plan is full.") and state.draft.entries.size == 240
  expect lists(press(edit state, "{escape} p"), ["Plan: 0 turns", "Day 1, 03:00"])
}

test "a flat plan takes no more, until its last entry is removed" {
  var state = landed(1)
  expect press(edit state, "l" + "j".repeat(10)).contains(" 92%")
  expect lists(press(edit state, "pjjjd" + " ".repeat(28)), ["Flat by turn 32", "Suit 0%"])
  expect press(edit state, " ").contains("already leaves your suit flat")
  expect lists(press(edit state, backspace), ["Plan: 31 turns", "Suit 2%", "Safe"])
}

test "only a walk, a rest or a drilling that really happens discards the plan" {
  (before, keys, size) = each(
    ("", "k", 0),
    ("", " ", 0),
    ("h", "d", 0),
    ("", "d", 2),
    ("", "t", 2),
    ("", "f>lf", 2),
    ("k".repeat(20), "k", 2),
  )
  var state = on_the_plain()
  _ = press(edit state, "{before}pjjp{keys}")
  expect state.draft.entries.size == size and state.plan_map is none
}
