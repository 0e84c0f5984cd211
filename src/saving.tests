// What a player is told when the save file changes behind her game's back.
import io
import system { FakeDisk, FakeLog }
import ./app { App }
import ./player { landed, press, shows }
import ./radio

with Fs, Disk, FileInfo, FileControl = FakeDisk.new(), Log = FakeLog.new()

const asks = "Quit without saving?"
const gone = "The file no longer holds your save."

// A game on seed 1 that has just banked one sample.
fn banked() -> App {
  var state = landed()
  screen = press(edit state, "l" + "j".repeat(10) + "pjjjdrt\r")
  expect screen.contains("1 new sample banked") and shows(screen, "Day 3, 15:00", 29)
  state
}

fn restarted() -> App { App.resume(radio.load("save") else panic("there's no save")) }

fn restart_gives(time: Str, charge: Int) -> Bool {
  var state = restarted()
  screen = press(edit state, "")
  shows(screen, time, charge) and screen.contains("Banked 1 of 8")
}

test "q asks if the save has been deleted, and t writes it again at once" {
  var state = banked()
  io.remove("save")
  box = press(edit state, "q")
  expect box.contains(asks) and box.contains(gone) and not box.contains("0 turns")
  expect press(edit state, "nt").contains("Game saved") and press(edit state, "q") == "quit"
  expect restart_gives("Day 3, 15:00", 29)
}

test "q asks if the save has been overwritten with something that t won't replace" {
  var state = banked()
  io.save("save", "junk")
  for _ in 0..2 {
    expect press(edit state, "t").contains("Not sent: the file isn't a saved expedition")
  }

  expect press(edit state, "q").contains(gone) and io.read_text("save") == "junk"
  expect press(edit state, "y") == "quit"
}

test "a new game that has never saved quits without asking, whatever the file holds" {
  var state = landed()
  if each(false, true) { io.save("save", "junk") }
  expect press(edit state, "q") == "quit"
}
