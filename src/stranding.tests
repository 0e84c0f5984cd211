// The warnings that she would be left with no sure way to sunlight.
import system { FakeDisk, FakeLog }
import ./player { landed, press, shows }

with Fs, Disk, FileInfo, FileControl = FakeDisk.new(), Log = FakeLog.new()

const go_ahead = "Press d to drill."
const think_twice = "After drilling you'd have no sure way to sunlight."
const running_low = "Your suit is running low, and drilling may leave it flat."

test "she isn't told to drill when that would leave her no sure way to sunlight" {
  (rests, charge, advice) =
    each((19, 42, go_ahead), (20, 40, think_twice), (24, 32, think_twice), (25, 30, running_low))
  var state = landed()
  screen = press(edit state, "l" + "j".repeat(13) + " ".repeat(rests))
  expect state.trek.charge == charge and screen.lines()[22] == "This is site 3. {advice}"
}

test "d still drills after that warning" {
  var state = landed()
  screen = press(edit state, "l" + "j".repeat(13) + " ".repeat(20) + "d")
  expect shows(screen, "Day 5, 09:00", 16) and state.trek.samples[2] == :logged
}
