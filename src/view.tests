// The trek and the forecast as a player meets them, and the keys that work in every view.
import system { FakeDisk, FakeLog }
import ./fixtures { plain_with_hills, plain_with_pit }
import ./player { landed, landed_on, on_the_plain, play, press }

with Fs, Disk, FileInfo, FileControl = FakeDisk.new(), Log = FakeLog.new()

const up = "\x1b[A"

test "arrows and letters both walk" {
  var state = on_the_plain()
  expect press(edit state, "{up}kl").contains("@@")
  expect state.trek.position == terrain.Cell { x: 31, y: 18 }
}

test "shadows move while she rests" {
  var state = landed()
  before = press(edit state, "").lines()[15].first_bytes(54)
  expect press(edit state, " ".repeat(20)).lines()[15].first_bytes(54) != before
  expect state.trek.turn == 20
}

test "the instruments show her charge, what each step would cost, and what's in view" {
  var state = on_the_plain()
  expect press(edit state, "").contains("Sun   E  2.4°  in view")
  screen = press(edit state, "l")
  expect screen.contains("Day 1, 03:00  500 m") and screen.contains("96%")
  expect screen.contains("↑-14?→-14?↓-14?←-14?") and screen.contains("Earth N  1.7°  hidden")
}

test "a step that would leave her flat is marked, and a held key doesn't skip the rescue" {
  var state = on_the_plain()
  expect press(edit state, "l" + " ".repeat(45)).contains("↑!! →!! ↓!! ←!!")
  expect press(edit state, " ".repeat(20)).contains("Your suit ran flat") and state.trek.turn == 128
  expect not press(edit state, "\r").contains("Your suit ran flat")
}

test "a sample goes from the ground to the log to the bank" {
  var state = on_the_plain()
  expect press(edit state, "").contains("*1 ice   1 km E")
  expect press(edit state, "l").contains("Press d to drill")
  expect press(edit state, "d").contains("+1 ice  logged, not sent")
  expect press(edit state, "t").contains("No signal")
  screen = press(edit state, "ht")
  expect screen.contains("1 new sample banked") and screen.contains("Banked 1 of 2")
  expect press(edit state, "t").contains("0 new samples banked")
  expect press(edit state, "hdt").contains("Survey complete")
}

test "the forecast looks ahead without moving her or the clock" {
  var state = on_the_plain()
  screen = press(edit state, "fl>>.,,")
  expect screen.contains("Sun forecast +16 turns") and screen.contains("Day 3, 00:00")
  expect screen.contains("1 step away, 500 m")
  expect screen.contains("Sun   ______________") and screen.contains("Earth ______________")
  expect press(edit state, "e").contains("Earth forecast")
  expect press(edit state, "<".repeat(5)).contains("+1 turn")
  expect press(edit state, ">".repeat(40)).contains("+240 turns")
  expect press(edit state, " dtf").contains("Suit") and state.trek == on_the_plain().trek
}

test "the forecast keeps its question under the help, and forgets it once it's closed" {
  var state = landed()
  for keys in ["fell>>", "?\r"] {
    screen = press(edit state, keys)
    expect screen.contains("Earth forecast +17 turns") and screen.contains("2 steps away, 1844 m")
  }

  expect press(edit state, "\x1b").contains("Day 1, 00:00  2000 m")
  reopened = press(edit state, "f")
  expect reopened.contains("Sun forecast +1 turn") and reopened.contains("0 steps away, 2000 m")
  expect press(edit state, "k".repeat(25)).contains("20 steps away, unmapped")
}

test "the forecast marks what unmapped ground could shade, and has nothing for that ground" {
  var state = on_the_plain()
  screen = press(edit state, "f")
  expect screen.contains("2.4°  uncertain")
    and screen.contains("? ? ? ")
    and screen.contains("Sun   ????")
  expect press(edit state, "k".repeat(19)).contains("No forecast: this ground isn't mapped.")
}

test "the forecast screen is the same whatever the unmapped ground is" {
  var state = on_the_plain(), other = landed_on(plain_with_hills(column: 50))
  expect press(edit state, "") != press(edit other, "")
  for keys in ["f", "lllll", ">>", "e"] {
    expect press(edit state, keys) == press(edit other, keys)
  }
}

test "the price of a step doesn't give away what the forecast can't know" {
  var state = landed_on(each(plain_with_hills(column: 49), plain_with_pit()))
  expect press(edit state, "fk").contains("2.4°  uncertain")
  expect press(edit state, "f").contains("Step ↑-4? →-4 ↓-4? ←-4?")
}

test "a step that leaves her flat only if it ends in shadow is marked as a risk" {
  var state = on_the_plain()
  expect press(edit state, "l" + " ".repeat(42)).contains("Step ↑!? →!? ↓-7 ←!?")
  expect press(edit state, "fj").contains("Sun   NE 2.9°  in view")
}

test "she is told when her suit is low, and when she can send what she has logged" {
  var state = on_the_plain()
  expect press(edit state, "ldh").contains("Earth is in view. Press t")
  expect press(edit state, "l" + " ".repeat(21)).contains("Find sunlight!")
}

test "after drilling she's sent to find sunlight at 30%, and a view of Earth above that" {
  (rests, charge, advice) = each(
    (12, 32, "Sample logged. Find a view of Earth, and press t to bank it."),
    (13, 30, "Sample logged. Your suit is running low. Find sunlight!"),
  )
  var state = landed()
  screen = press(edit state, "l" + "j".repeat(13) + " ".repeat(rests) + "d")
  expect state.trek.charge == charge and screen.lines()[22] == advice
}

test "she isn't told to drill when that would leave her suit flat" {
  var state = on_the_plain()
  screen = press(edit state, "hdll" + " ".repeat(33))
  expect state.trek.charge == 16 and state.trek.count(:logged) == 1
  expect screen.contains("running low") and not screen.contains("Press d")
}

test "the whole briefing and the legend fit on a small screen" {
  var state = App.begin(1)
  screen = press(edit state, "")
  expect screen.contains("Drill all 8 sample sites") and screen.contains("Press Enter")
  expect press(edit state, "\r").contains("░░ unmapped")
  expect press(edit state, "?").contains("This ground is seed 1.")
}

test "quitting asks first if anything would be lost" {
  (keys, should_quit) =
    each(("q", true), ("hq", false), ("hqy", true), ("hqny", false), ("htq", true))
  var state = on_the_plain()
  expect (press(edit state, keys) == "quit") == should_quit
}

test "after a transmission that failed, nothing is shown as banked or saved" {
  var state = on_the_plain()
  Fs.free_bytes = 0
  screen = press(edit state, "hdt")
  expect screen.contains("Not sent") and screen.contains("Banked 0 of 2")
  expect screen.contains("logged, not sent")
    and press(edit state, "q").contains("Quit without saving?")
}

test "she is told why a transmission failed, however long the file's name is" {
  var state = on_the_plain()
  _ = state.transmit("no-such-folder/of-saved-games/sunlight-and-earthlight/second-expedition.save")
  expect press(edit state, "").contains("no such file or folder")
}

test "a line break in the file's name carries that reason on to a second line" {
  var state = on_the_plain()
  _ = state.transmit("no-such\nfolder/save")
  expect press(edit state, "").lines()[22..]
    == ["Not sent: no such file or folder (no-such", "folder/save)."]
}

test "she is told why an action is refused, and a step off the edge has no price" {
  var state = on_the_plain()
  expect press(edit state, "d").contains("nothing to drill for here") and state.trek.turn == 0
  screen = press(edit state, "k".repeat(21))
  expect screen.contains("The survey area ends here.") and screen.contains("Step ↑   →+0")
}

test "the forecast's marker doesn't turn day 14 into day 1, or day 4" {
  var state = on_the_plain()
  screen = press(edit state, "f" + ">".repeat(13) + each("", "."))
  expect not screen.contains("'1^") and not screen.contains("'^4")
}

test "the forecast switches from Earth back to the Sun" {
  var state = on_the_plain()
  expect press(edit state, "fee").contains("Sun forecast")
}

const every_key = "hjkl dutf,.<>e?qn\r\x1bpc\x7fsrw"

test "any keys can be pressed on a screen of any size" (choices: List<u8>, width: u8, height: u8) {
  var state = on_the_plain()
  for choice in choices.first_items(12) {
    key = Char(every_key[choice % every_key.size])
    (frame, _) = play(edit state, "{key}", (width, height % 64))
    if width >= 30 and height % 64 >= 8 and state.dialog is none {
      expect frame.text().contains(if state.view == :trek { "@@" } else { "[]" })
    }
  }
}

// The ways in which terminals send Backspace and the arrows.
const spellings: List<(Text, Text)> = [
  ("\x7f", "\x08"),
  ("\x1b[A", "\x1bOA"),
  ("\x1b[B", "\x1bOB"),
  ("\x1b[C", "\x1bOC"),
  ("\x1b[D", "\x1bOD"),
]

test "a key does the same however the terminal sends it, in every view and box" {
  (usual, other) = each(spellings)
  var state = on_the_plain()
  _ = press(edit state, "kpjjp" + each("", "f", "p", "?", "p?", "q", "pq"))
  var twin = copy state
  expect press(edit state, usual) == press(edit twin, other) and state == twin
}

test "Ctrl-H does nothing outside the plan" {
  var state = on_the_plain()
  _ = press(edit state, "kpjjp" + each("", "f", "?", "p?", "q", "pq"))
  before = copy state
  _ = press(edit state, "\x08")
  expect state == before
}
