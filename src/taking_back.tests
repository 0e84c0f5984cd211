// Taking a turn back as a player meets it: by keys, on a screen of 80 by 24.
import random
import system { FakeDisk, FakeLog }
import ./app { App }
import ./expedition { Expedition }
import ./fixtures
import ./movement { Action }
import ./player { landed, on_the_plain, press, restarted, shows }
import ./radio

with Fs, Disk, FileInfo, FileControl = FakeDisk.new(), Log = FakeLog.new()

const took_back = "Took back the last turn."

fn is_west_of_lander(state: App, steps: Int) -> Bool {
  lander = state.trek.world.lander
  state.trek.position.x == lander.x - steps and state.trek.position.y == lander.y
}

// Whether `u` gives this reason, and changes nothing else.
fn is_refused(edit state: App, reason: Str) -> Bool {
  before = copy state
  press(edit state, "u").contains(reason) and state == App { ..before, message: state.message }
}

test "a first step is taken back, and leaves nothing to lose by quitting" {
  var state = landed()
  expect is_refused(edit state, "nothing to take back")
  expect shows(press(edit state, "h"), "Day 1, 03:00", 96)
  screen = press(edit state, "u")
  expect shows(screen, "Day 1, 00:00", 100) and screen.contains(took_back)
  expect is_west_of_lander(state, 0) and press(edit state, "q") == "quit"
}

test "it goes back one turn only, until she takes another" {
  var state = landed()
  expect shows(press(edit state, "hhh "), "Day 1, 12:00", 86)
  expect shows(press(edit state, "u"), "Day 1, 09:00", 88) and is_west_of_lander(state, 3)
  expect is_refused(edit state, "one turn only")
  expect shows(press(edit state, "hu"), "Day 1, 09:00", 88) and is_west_of_lander(state, 3)
}

test "a drilling is taken back, and can be done again" {
  var state = landed()
  expect shows(press(edit state, "l" + "j".repeat(13) + "d"), "Day 2, 21:00", 56)
  once = copy state
  expect once.trek.samples[2] == :logged
  expect shows(press(edit state, "u"), "Day 2, 18:00", 80) and state.trek.count(:logged) == 0
  expect shows(press(edit state, "d"), "Day 2, 21:00", 56) and state == once
}

test "the ground that she mapped stays mapped" {
  var state = landed()
  steps = "l".repeat(6) + "k".repeat(7)
  expect press(edit state, "p{steps}").contains("That ground is unmapped.")
  expect state.draft.entries.size == 12
  screen = press(edit state, "cpkup{steps}")
  expect screen.contains("Plan: 13 turns") and screen.contains("Day 2, 15:00")
  expect screen.contains("Suit 88 to 96%")
}

test "a refusal, the forecast and drafting aren't turns, and taking one back discards the plan" {
  var state = landed()
  expect shows(press(edit state, "hhdfufpllup"), "Day 1, 06:00", 92)
  expect is_west_of_lander(state, 2) and state.draft.entries.size == 2
  expect shows(press(edit state, "u"), "Day 1, 03:00", 96)
  expect is_west_of_lander(state, 1) and state.draft.entries == []
}

test "after a plan it takes back the last turn, and a refusal keeps the next plan" {
  var state = landed()
  expect shows(press(edit state, "phhhhh\r"), "Day 1, 15:00", 80)
  expect shows(press(edit state, "u"), "Day 1, 12:00", 84) and is_west_of_lander(state, 4)
  _ = press(edit state, "plp")
  expect is_refused(edit state, "one turn only") and state.draft.entries.size == 1
}

test "a rescue can't be taken back" {
  var state = landed()
  expect press(edit state, "l" + "j".repeat(13) + "d" + " ".repeat(28)).contains("ran flat")
  _ = press(edit state, "\r")
  expect is_refused(edit state, "A rescue can't be taken back.")
  expect shows(press(edit state, ""), "Day 16, 06:00", 100)
  expect is_west_of_lander(state, 0) and state.trek.rescues == 1
  expect shows(press(edit state, "hu"), "Day 16, 06:00", 100) and state.trek.rescues == 1
}

test "after a plan that stopped early, it takes back the last turn that was carried out" {
  var state = on_the_plain()
  expect press(edit state, "l" + " ".repeat(40) + "p  k \r").contains("Followed 2 of 4")
  expect press(edit state, "p\r").contains("Followed 0 of 2") and state.trek.turn == 43
  expect shows(press(edit state, "u"), "Day 6, 06:00", 14) and state.draft.entries == []
}

test "it does nothing in the forecast, the plan or a box, and still works once that's closed" {
  (open, close) = each(("f", "f"), ("p", "p"), ("?", "\r"), ("q", "n"))
  var state = on_the_plain()
  screen = press(edit state, "k{open}")
  before = copy state
  expect press(edit state, "u") == screen and state == before
  expect press(edit state, "{close}u").contains(took_back) and state.trek.turn == 0
}

test "a turn can't be taken back once a sample has been banked since" {
  // She banks what she has just drilled, or drilled earlier, by hand or by a plan, or wins.
  keys = each("hdt", "ldht", "hdtt", "phdt\r", "hdlldht\r")
  var state = on_the_plain()
  _ = press(edit state, "{keys}pkp")
  expect is_refused(edit state, "You've banked a sample since your last turn")
  expect radio.load("save") == state.trek and state.draft.entries.size == 1

  // Her next turn can be.
  expect press(edit state, "ku").contains(took_back)
  expect radio.load("save")?.samples == state.trek.samples and press(edit state, "q") == "quit"
}

test "a transmission that fails isn't a turn" {
  var state = on_the_plain()
  Fs.free_bytes = 0
  (keys, reason) = each(("ldt", "No signal"), ("hdt", "Not sent"))
  expect press(edit state, keys).contains(reason)
  expect press(edit state, "u").contains(took_back)
  expect state.trek.turn == 1 and state.trek.count(:logged) == 0
}

test "a transmission that banks nothing isn't a turn, and the save is left as it is" {
  var state = on_the_plain()
  expect press(edit state, each("kkt", "pkkt\r", "hdtkt")).contains("0 new samples banked")
  sent = copy state.trek
  expect press(edit state, "u").contains(took_back) and state.trek.turn == sent.turn - 1
  expect radio.load("save") == sent
}

test "quitting says so if the save still has a turn that she took back" {
  (keys, turns) =
    each(("ktu", 0), ("ktuj", 1), ("ktuju", 0), ("ktujk", 2), ("ktuktu", 0), ("ktuku", 0))
  var state = on_the_plain()
  screen = press(edit state, "{keys}q")
  expect if turns == 0 {
    not screen.contains("You would lose")
  } else {
    screen.contains("You would lose {turns} ")
  }

  expect screen.contains("Your save still has a turn that you took back.")
}

test "quitting after a rescue counts from the turn that she took back" {
  var state = landed()
  expect press(edit state, "ktul" + "j".repeat(13) + "d" + " ".repeat(28)).contains("ran flat")
  box = press(edit state, "q")
  expect box.contains("You would lose 122 ") and box.contains("turns and 0 logged samples.")
  expect box.contains("Your save still has a turn that you took back.")
  expect shows(press(edit state, "n"), "Day 16, 06:00", 100) and state.dialog is none
  expect press(edit state, "tq") == "quit"
}

test "quitting doesn't ask once she stands as her save has her" {
  var state = on_the_plain()
  expect press(edit state, each("ktju", "ktuk", "ktupk\r", "ktut", "ktujt", "ktujuk") + "q")
    == "quit"
}

test "a game that has just been resumed has nothing to take back" {
  var first = on_the_plain()
  _ = press(edit first, "kt")
  var state = restarted()
  expect is_refused(edit state, "nothing to take back")
}

test "the help gives the key, and fits" {
  var state = App.begin(1)
  help = press(edit state, "")
  expect help.contains("space           rest    t  transmit    u  take back a turn    q  quit")
  expect help.contains("Drill all 8") and help.contains("Press Enter") and not help.contains("…")
}

table action_for(key: Char) -> Action? {
  'h'  => :walk(:west)
  'l'  => :walk(:east)
  ' '  => :rest
  'd'  => :drill
  else => none
}

// A model of `u`, which keeps whole copies of the game, so a turn that's taken back never happened.
data Model { trek: Expedition, saved: Expedition, before_last_turn: Expedition? = none }

fn Model.press(edit self, key: Char) {
  if action_for(key) is some(action) {
    before = copy @trek
    outcome = @trek.act(action) catch _ { return }
    @before_last_turn = if outcome == :done { before } else { none }
  } else if key == 't' and @trek.sees(:earth) {
    if @trek.bank() > 0 { @before_last_turn = none }
    @saved = @trek
  } else if key == 'u' and @before_last_turn.take() is some(before) {
    @trek = before
  }
}

test "whatever she presses, it's as if the turns that she took back had never been taken" {
  set_time_limit(120s)
  var rng = random.new(1), seen = Set<Text>()
  for game in 0..30 {
    // In some games she starts in the pit, close to a rescue.
    start = fixtures.after(
      if game % 3 == 0 { [Action.walk(:east)] + List.filled(44, Action.rest) } else { [] }
    )
    var state = App.resume(start), model = Model { trek: start, saved: start }
    Fs.files.clear()
    for _ in 0..30 {
      key = Char("hl ddttuu"[rng.below(9)])
      mapped = state.trek.chart.mapped_count()
      _ = press(edit state, "{key}\r")
      model.press(key)
      expect state.trek.standing() == model.trek.standing()
      expect state.trek.rescues == model.trek.rescues and state.trek.chart.mapped_count() >= mapped
      expect state.has_unsaved_progress() == (model.trek.standing() != model.saved.standing())
      if key == 'u' { seen.add(state.message.text()) }
    }
  }

  expect seen.size == 5  // She met every reason for a refusal, and success.
}
