// These tests run the real main on a simulated machine.
import sockets { FakeSignals }
import system { FakeDisk, FakeEnv, FakeLog, FakeStdin, FakeStdout }
import unix { FakeTerminal }
import extra/tui
import server/scenarios {
  HostProcess, becomes_true, read_file, read_file_bytes, run_command, start_command, write_file,
}
import ./expedition { Expedition }
import ./fixtures { plain_with_pit }
import ./save_format
import ./world

// The machine starts with a save in which she stands at the lander, on the plain.
fn with_game(scene: fn()) {
  scenarios.run(main, autostart: false, () => {
    write_file("moon.save", save_format.encode(Expedition.new(plain_with_pit())))
    scene()
  })
}

fn screen(game: HostProcess) -> Text {
  var pane = tui.Pane.new(80, 24, 0)
  _ = pane.push(game.terminal_output().bytes)
  pane.frame(0).text()
}

// Types the keys, and waits for the screen to show the text.
fn press(game: HostProcess, keys: Str, expected: Str) {
  game.type_text(keys)
  expect becomes_true(10s, () => screen(game).contains(expected))
}

fn start(arguments: Str) -> HostProcess {
  game = start_command(arguments, has_terminal: true)
  press(game, "", "q quit")
  game
}

fn saved_game() -> Expedition {
  contents = read_file_bytes("moon.save") else panic("there's no save")
  save_format.decode(contents) else panic("the save is damaged")
}

fn saved_samples() -> List<expedition.Sample> { saved_game().samples }

test "the game resumes from the last transmission, without what came after it" with scenarios {
  with_game(() => {
    first = start("")
    press(first, "hdt", "1 new sample banked")
    press(first, "lld", "logged, not sent")
    first.signal(:kill)

    second = start("")
    press(second, "", "Day 1, 06:00")
    press(second, "t", "0 new samples banked")
    expect saved_samples() == [:in_ground, :banked]
    second.type_text("q")
    expect second.wait_for_exit(1s) == 0
  })
}

test "a game that's won quits without asking, and reopens on its report" with scenarios {
  with_game(() => {
    first = start("")
    press(first, "hdlldht", "Survey complete")
    report = "All 2 samples are banked, after 0 days and 0"
    expect screen(first).contains(report)
    first.type_text("q")
    expect first.wait_for_exit(1s) == 0

    second = start("")
    expect screen(second).contains("Survey complete") and screen(second).contains(report)
    second.type_text("\r")
    expect becomes_true(10s, () => not screen(second).contains("Survey complete"))
    expect screen(second).contains("Banked 2 of 2")
    expect screen(second).contains("Resumed from your last transmission.")
    second.type_text("q")
    expect second.wait_for_exit(1s) == 0
  })
}

test "of two games that transmit different samples at once, one is refused" with scenarios {
  with_game(() => {
    (ice, rock) = (start(""), start(""))
    press(ice, "ldh", "logged, not sent")
    press(rock, "hd", "logged, not sent")
    ice.type_text("t")
    rock.type_text("t")
    expect becomes_true(
      10s,
      () => screen(ice).contains("Not sent") or screen(rock).contains("Not sent"),
    )

    is_rock_first = screen(ice).contains("Not sent")
    press(if is_rock_first { rock } else { ice }, "", "1 new sample banked")
    expect saved_samples()
      == if is_rock_first { [:in_ground, :banked] } else { [:banked, :in_ground] }
  })
}

test "of two games that transmit different turns at once, one is warned first" with scenarios {
  with_game(() => {
    (early, late) = (start(""), start(""))
    press(early, "k", "Day 1, 03:00")
    press(late, "kk", "Day 1, 06:00")
    early.type_text("t")
    late.type_text("t")
    expect becomes_true(
      10s,
      () => screen(early).contains("different save") or screen(late).contains("different save"),
    )

    is_late_first = screen(early).contains("different save")
    press(if is_late_first { late } else { early }, "", "Game saved")
    expect saved_game().turn == if is_late_first { 2 } else { 1 }
    press(if is_late_first { early } else { late }, "t", "Game saved")
    expect saved_game().turn == if is_late_first { 1 } else { 2 }
  })
}

test "a crash, a power cut or a bad disk during a transmission loses no banked sample"
    with scenarios {
  set_time_limit(120s)
  with_game(() => {
    game = start("")
    press(game, "hdt", "1 new sample banked")
    press(game, "lldh", "logged, not sent")
    simulate(() => {
      game.type_text("t")
      scenarios.wait(1s)
    })

    was_confirmed = screen(game).contains("Earth copies")
    scenarios.power_loss()
    samples = saved_samples()
    expect samples == [:banked, :banked] or (samples == [:in_ground, :banked] and not was_confirmed)

    // Nothing that was left behind stops her from finishing.
    if samples[0] == :in_ground { press(start(""), "lldht", "Survey complete") }
  })
}

test "a new expedition writes nothing until she transmits" with scenarios {
  with_game(() => {
    game = start("--seed 5 new.save")
    press(game, "", "This ground is seed 5.")
    expect read_file_bytes("new.save") is none
    press(game, "\rt", "Earth copies")
    expect save_format.decode(read_file_bytes("new.save") else [])?.world == world.generate(5)
  })
}

test "a seed that isn't a number from 0 to 4294967295 is refused" with scenarios {
  scenarios.run(main, autostart: false, () => {
    for seed in ["abc", "-1", "4294967296"] {
      refusal = run_command("--seed {seed}")
      expect refusal.exit_code == 2 and refusal.stderr.contains("--seed")
      expect read_file_bytes("moon.save") is none
    }
  })
}

test "a file that isn't this expedition's is left alone" with scenarios {
  with_game(() => {
    write_file("list", "milk")
    refusal = run_command("list")
    expect refusal.exit_code == 1 and refusal.stderr.contains("isn't a saved expedition")
    expect read_file("list") == "milk"
    expect run_command("--seed 5").stderr.contains("holds another expedition")
  })
}

test "a damaged save is neither played nor written over" with scenarios {
  with_game(() => {
    game = start("")
    var damaged = read_file_bytes("moon.save") else panic("there's no save")
    damaged[damaged.size - 1] ^= 4  // This takes her charge from 100% to 96%.
    write_file("moon.save", damaged)

    press(game, "t", "Not sent")
    refusal = run_command("")
    expect refusal.exit_code == 1 and refusal.stderr.contains("it's damaged")
    expect read_file_bytes("moon.save") == damaged
  })
}

test "Ctrl-C isn't a success" with scenarios {
  with_game(() => {
    game = start("")
    game.type_text("\x03")
    expect game.wait_for_exit(1s) == 130
  })
}

test "it says so if there's no terminal" with scenarios {
  with_game(() => {
    refusal = run_command("")
    expect refusal.exit_code == 1 and refusal.stderr.contains("can't use the terminal")
  })
}

test "the terminal is put back after q or SIGTERM"
    with Env = FakeEnv.new(),
      Fs, Disk, FileInfo, FileControl = FakeDisk.new(),
      Log = FakeLog.new(),
      Signals = FakeSignals.new(),
      Stdin = FakeStdin { input: [], stays_open: true },
      Stdout, Console = FakeStdout.new(),
      Terminal = FakeTerminal.new() {
  run_as_written()  // If the key or the signal were lost, the program would rightly keep running.
  Stdin.after(1s, "\rq")
  expect main() == 0 and Terminal.mode is :normal

  Signals.after(1s, :term)
  _ = main()
  expect Terminal.mode is :normal and Signals.exit_signal == :term
}
