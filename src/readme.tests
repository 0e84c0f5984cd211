// Plays the example in README.md, step by step. If this has to change, so does that.
import system { FakeDisk, FakeLog }
import ./player { landed, lists, press, restarted, shows, sidebar_lines }

with Fs, Disk, FileInfo, FileControl = FakeDisk.new(), Log = FakeLog.new()

test "a new player banks her first sample" {
  var state = landed(1)
  var screen = press(edit state, "")
  expect shows(screen, "Day 1", 100) and lists(screen, ["*3 ice  13 km S"])

  screen = press(edit state, "l" + "j".repeat(13))
  expect shows(screen, "Day 2", 80) and screen.count("°  hidden") == 2
  expect screen.lines()[22] == "This is site 3. Press d to drill."

  screen = press(edit state, "d")
  expect shows(screen, "Day 2", 56)
  expect screen.lines()[22] == "Sample logged. Find a view of Earth, and press t to bank it."

  screen = press(edit state, "pr")
  expect screen.contains("[]##")
    and sidebar_lines(screen)[..7] == [
      "Plan: 6 turns",
      "Day 3, 15:00",
      "Suit 29%",
      "Lowest 29%",
      "Sun   NE 2.7°  in view",
      "Earth N  1.2°  in view",
      "Safe",
    ]

  screen = press(edit state, "t\r")
  expect lists(screen, ["Banked 1 of 8"])
    and screen.lines()[22..] == [
      "Followed 7 of 7. That's the whole plan.",
      "Earth copies: 1 new sample banked. Game saved.",
    ]

  expect press(edit state, "q") == "quit"
  state = restarted()
  screen = press(edit state, "pw\r")
  expect shows(screen, "Day 5, 12:00", 100) and lists(screen, ["Banked 1 of 8"])
}
