// What a player is told when the save file changes behind her game's back.
import io
import random
import system { FakeDisk, FakeLog }
import ./app { App }
import ./player { landed, on_the_plain, press, restarted, shows }
import ./radio
import ./save_format

with Fs, Disk, FileInfo, FileControl = FakeDisk.new(), Log = FakeLog.new()

const first_release: [u8] = embed "golden/first_release.bin"

const asks = "Quit without saving?"
const gone = "The file no longer holds your save."
const different = "Not sent: the file holds a different save. Press t again to replace it."

// A game on seed 1 that has just banked one sample.
fn banked() -> App {
  var state = landed()
  screen = press(edit state, "l" + "j".repeat(10) + "pjjjdrt\r")
  expect screen.contains("1 new sample banked") and shows(screen, "Day 3, 15:00", 29)
  state
}

fn restart_gives(time: Str, charge: Int) -> Bool {
  var state = restarted()
  screen = press(edit state, "")
  shows(screen, time, charge) and screen.contains("Banked 1 of 8")
}

test "q asks if the save has been deleted, and t writes it again at once" {
  var state = banked()
  io.remove("save")
  box = press(edit state, "q")
  expect box.contains(asks) and box.contains(gone) and not box.contains("lose 0")
  expect press(edit state, "nt").contains("Game saved") and press(edit state, "q") == "quit"
  expect restart_gives("Day 3, 15:00", 29)
}

test "q asks if the save has been overwritten with something that t won't replace" {
  var state = banked()
  io.save("save", "junk")
  for _ in 0..2 {
    expect press(edit state, "t").contains("Not sent: the file isn't a saved expedition")
  }

  expect press(edit state, "q").contains(gone) and io.read_text("save") == "junk"
  expect press(edit state, "y") == "quit"
}

test "a new game that has never saved quits without asking, whatever the file holds" {
  var state = landed()
  if each(false, true) { io.save("save", "junk") }
  expect press(edit state, "q") == "quit"
}

test "if the save goes while q is asking, y says so before it quits" {
  var state = on_the_plain()
  expect press(edit state, "tkq").contains("You would lose 1 ")
  io.remove("save")
  box = press(edit state, "y")
  expect box.contains(gone) and box.contains("You would lose 1 ")
  expect press(edit state, "y") == "quit"
}

test "a save that has gone isn't said to have a turn that she took back" {
  var state = on_the_plain()
  _ = press(edit state, "ktu")
  io.remove("save")
  box = press(edit state, "q")
  expect box.contains(gone) and not box.contains("Your save still has")
}

test "a save from the first release is still hers, with or without its checksum" {
  io.save("save", first_release)
  var state = restarted(), other = restarted()
  if each(false, true) { expect press(edit other, "t").contains("Game saved") }
  expect press(edit state, "q") == "quit"
}

// Both games banked the sample. The first then saved a day later, and the second has been refused.
fn with_a_forgotten_window() -> (App, App) {
  var first = banked(), second = banked()
  screen = press(edit first, " ".repeat(8) + "t")
  expect screen.contains("Game saved") and shows(screen, "Day 4, 15:00", 69)
  expect press(edit second, "t").contains(different)
  (first, second)
}

test "a forgotten window doesn't replace a later save" {
  var (first, second) = with_a_forgotten_window()
  expect press(edit second, "q").contains(gone) and press(edit first, "q") == "quit"
  expect restart_gives("Day 4, 15:00", 69)
}

test "she is warned again if the file has changed again, and her next t replaces it" {
  var (first, second) = with_a_forgotten_window()
  expect press(edit first, " t").contains("Game saved")
  expect press(edit second, "t").contains(different)
  expect press(edit second, "t").contains("Game saved")
  expect press(edit first, "q").contains(gone) and press(edit second, "q") == "quit"
  expect restart_gives("Day 3, 15:00", 29)
}

test "a warning outlasts a lost signal and a full disk, but not a change to the file" {
  var state = on_the_plain(), other = on_the_plain()
  _ = press(edit other, "kt")
  theirs = io.read("save")
  expect press(edit state, "t").contains(different)
  io.save("save", "junk")
  expect press(edit state, "t").contains("isn't a saved expedition")
  io.save("save", theirs)
  expect press(edit state, "t").contains(different)

  expect press(edit state, "lt").contains("No signal")
  Fs.free_bytes = 0
  expect press(edit state, "ht").contains("Not sent")
    and not state.message.text().contains("different")
  Fs.free_bytes = 1_000_000
  expect press(edit state, "t").contains("Game saved")
}

test "saves that differ only in her map are different saves" {
  var state = on_the_plain(), other = on_the_plain()
  _ = press(edit state, "t")
  expect press(edit other, "kut").contains(different)
  expect press(edit other, "t").contains("Game saved")
    and other.trek.standing() == state.trek.standing()
  expect press(edit state, "t").contains(different) and press(edit state, "q").contains(gone)
}

test "repeating t never replaces a sample that this game lacks" {
  var other = landed()
  _ = banked()
  for _ in 0..3 {
    expect press(edit other, "t").contains("samples that this game lacks")
  }

  expect restart_gives("Day 3, 15:00", 29)
}

test "a different save stops a plan and banks nothing, until she follows its next transmission" {
  var state = on_the_plain(), other = on_the_plain()
  _ = press(edit other, "kt")
  screen = press(edit state, "phdttl\r")
  expect screen.contains("Followed 3 of 5. The transmission failed.") and screen.contains(different)
  expect state.trek.count(:logged) == 1 and radio.load("save") == other.trek
  expect press(edit state, "p\r").contains("Followed 2 of 2") and state.trek.count(:banked) == 1
}

// The file's bytes, or none if it's missing or can't be read.
fn contents() -> List<u8>? {
  io.read("save") catch _ { none }
}

// A game, the bytes that it last saved or resumed from, and those that she has been warned of.
data Window { state: App, own: List<u8>? = none, warned_of: List<u8>? = none }

// Carries on from the file if that's a save, and otherwise begins a new game.
fn Window.open() -> Window {
  saved = (radio.load("save") catch _ { none }) else return Window { state: on_the_plain() }
  Window { state: App.resume(saved), own: contents() }
}

fn Window.press(edit self, keys: Str) {
  screen = press(edit @state, keys)
  if keys.contains("t") and screen.contains("Game saved") {
    (@own, @warned_of) = (contents(), none)
  } else if keys.contains("t") and screen.contains("Not sent: the file") {
    @warned_of = if screen.contains(different) { contents() } else { none }
  }

  if @state.dialog is not none { _ = press(edit @state, "\r") }
}

// Does something to the file that no game would. It may put back any earlier version.
fn meddle(edit rng: random.Rng, versions: [List<u8>]) {
  Fs.denied.clear()
  match rng.below(8) {
    0 | 1 => io.remove("save")
    2 => io.save("save", "junk"[..rng.below(5)])
    3 => Fs.denied.push("save")
    else => if rng.choice(versions) is some(version) { io.save("save", version) }
  }
}

// Two games share the file. `check` is called after each key, restart or piece of meddling.
fn play_at_random(check: fn(Window)) {
  var rng = random.new(1)
  for _ in 0..12 {
    Fs.denied.clear()
    Fs.files.clear()
    var windows = [Window.open(), Window.open()], versions = List<List<u8>>()
    for _ in 0..30 {
      edit window = windows[rng.below(2)]
      keys = ["t", "t", "t", "pt\r", "k", "j", "u", "l", "h", "hdl", "ldh"]
      match rng.below(10) {
        0 => window = Window.open()
        1 | 2 => meddle(edit rng, versions)
        else => window.press(keys[rng.below(keys.size)])
      }

      if contents() is some(version) { versions.push_unique(version) }
      for either in windows { check(either) }
    }
  }
}

test "whatever happens to the file, q says so exactly when it no longer holds her save" {
  set_time_limit(120s)
  var seen = Set<(Bool, Bool)>()
  play_at_random(window => {
    var state = copy window.state
    (is_gone, is_ahead) =
      (window.own is not none and contents() != window.own, state.has_unsaved_progress())
    seen.add((is_gone, is_ahead))

    // She quits from the trek, the forecast, the plan or the help.
    box = press(edit state, ["q", "fq", "pq", "?q"][(state.trek.turn + seen.size) % 4])
    expect box.contains(gone) == is_gone and (box == "quit") == not (is_gone or is_ahead)
    has_loss = state.save_memory.unsaved_turns(state.trek) != 0 or state.trek.count(:logged) > 0
    expect box.contains("You would lose") == has_loss and not box.contains("…")
  })

  expect seen.size == 4
}

// What t should answer, for each thing that it may find.
table Answer  | words: Str {
  no_signal   | "No signal"
  missing     | "Game saved"
  denied      | "Not sent: access is denied"
  junk        | "isn't a saved expedition"
  more_banked | "samples that this game lacks"
  own         | "Game saved"
  same        | "Game saved"
  warned      | "Game saved"
  different   | "Not sent: the file holds a different save."
}

fn Window.answer(self) -> Answer {
  var next = copy @state.trek
  _ = next.bank() catch _ { return :no_signal }
  if not Fs.files.has("save") { return :missing }
  held = contents() else return :denied
  saved = save_format.decode(held) else return :junk
  for i, sample in saved.samples {
    if sample == :banked and next.samples[i] != :banked { return :more_banked }
  }

  if held == @own { return :own }
  if held == save_format.encode(next) { return :same }
  if held == @warned_of { :warned } else { :different }
}

test "whatever happens to the file, t replaces a different save only after warning of it" {
  set_time_limit(120s)
  var seen = Set<Answer>()
  play_at_random(window => {
    // Nothing can be written to a name that's denied, whether or not there's a file.
    if not Fs.denied.is_empty() and not Fs.files.has("save") { return }

    var state = copy window.state
    (answer, files) = (window.answer(), copy Fs.files)
    seen.add(answer)
    _ = state.transmit("save")
    expect state.message.text().contains(answer.words)
    if answer.words == "Game saved" {
      expect radio.load("save") == state.trek
    } else {
      expect Fs.files == files and state.trek == window.state.trek
    }

    Fs.files = files
  })

  expect seen.size == Answer.all.size
}
