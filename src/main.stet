// sunlight [--seed N] [FILE]
//
// Plays Sunlight and Earthlight on the terminal.
import cli
import io
import screen_io { ScreenIo }
import terminal
import extra/term_ui as ui
import ./app { App }
import ./radio
import ./view

// Nothing is ever written but a save, and that only with Earth in view.
claim before radio.save(saved, _, _) { saved.sees(:earth) }
claim never uses files except [files.read, radio.save]

// Whether it's new or loaded, the world that she plays has ice only in the dark, and can be won.
claim before run_on_screen(app, _) { app.trek.world.is_fair() }

// Trek across the Moon's polar hills. The game carries on from FILE, or begins a new expedition if
// there's no such file. FILE is moon.save unless you name another.
data Options {
  file: cli.File?,
  seed: u32?,  // which ground to generate for a new expedition
}

Options is cli.Cli { file as "FILE", seed as "--seed N" }

// How long the program has to finish after a signal such as SIGTERM.
const time_to_stop = 5s

// A seed that's picked at random is short enough to pass on to a friend.
const random_seeds = 1_000_000

fn begin(path: Path, seed: u32?) -> App {
  // If there's a save, she carries on from just that.
  claim if succeeds {
    last radio.load(from) returned loaded
      and from == path
      and (loaded is none or loaded == result.trek)
  }

  saved = radio.load(path) else return App.begin(seed else u32(Random.below(random_seeds)))
  if seed is not none and seed != saved.world.seed { fail radio.SaveProblem.other_world }
  App.resume(saved)
}

// Takes over the terminal, runs the view until it ends, and then puts the terminal back.
fn run_on_screen(edit app: App, path: Path) -> ui.Ending {
  (ending, received) = terminal.full_screen(time_to_stop, screen => with ScreenIo = screen.io() {
    ui.run(
      edit app,
      ui.Options { uses_mouse: false, uses_alt: false },
      (edit draft, edit provider) => with ui.View = edit provider { view.show(edit draft, path) },
    )
  })

  // If a signal stopped the program, it exits by that signal once main has returned.
  if received is some(signal) { Signals.exit_with_signal(signal) }
  ending
}

fn main() -> u8 {
  options = cli.read<Options>("sunlight") catch e { return cli.report(e) }
  path: Path = if options.file is some(file) { file.path() } else { "moon.save" }
  var app = begin(path, options.seed) catch e {
    return match e {
      io.Error(reason) => io.report(1, "sunlight: {reason}")
      radio.SaveProblem(problem) => io.report(
        1,
        "sunlight: {path.display()}: {problem.message}. To start afresh, name a new file.",
      )
    }
  }

  ending = run_on_screen(edit app, path) catch e {
    return io.report(1, "sunlight: can't use the terminal: {e}")
  }

  match ending {
    :quit => 0
    :interrupted => 130  // as a shell reports Ctrl-C
  }
}
