// The boxes that interrupt play. No key that walks or rests closes one, since it may be held down.
import extra/term_ui as ui
import ./app { App, Dialog }
import ./expedition { Expedition, rescue_days }
import ./palette
import ./radio
import ./sky { hours_per_turn, turns_per_day }
import ./suit { drilling_effort, heater_cost, meters_climbed_per_percent, solar_gain, step_cost }
import ./terrain

pub fn show(edit app: App, dialog: Dialog, save_file: Path) {
  match dialog {
    :briefing =>
      notice(edit app, save_file, "Sunlight and Earthlight", briefing(app.trek), width: 76)
    :rescued => notice(edit app, save_file, "Blackout", rescue_report())
    :complete => notice(edit app, save_file, "Survey complete", final_report(app.trek))
    :quitting(is_save_gone) => confirm_quit(edit app, save_file, is_save_gone)
  }
}

fn briefing(trek: Expedition) -> Text {
  """
    Drill all {trek.samples.size} sample sites, and radio the results home. The ice lies in
    craters that the Sun never reaches. This ground is seed {trek.world.seed}.

    SUNLIGHT charges your suit by {solar_gain}% a turn, and shadow drains {heater_cost}%. A step
    costs {step_cost}% more, and 1% for each {meters_climbed_per_percent} m climbed. Drilling costs {drilling_effort}%.
    Run flat, and you lose {rescue_days} days and the samples you haven't sent.

    EARTH must be in view to bank your samples and save the game.

    The Sun circles once in 30 days, and a turn is {hours_per_turn} hours. The forecast
    shows ? where unmapped ground could shade you. Climb to map more.

      arrows or hjkl  walk    d  drill       f  forecast            p  plan
      space           rest    t  transmit    u  take back a turn    q  quit

    A PLAN takes the same keys. s adds a way to sunlight, r a way to radio
    contact, and w a wait. Backspace undoes, c clears, and e switches the
    map. Enter follows the plan, and p or Escape closes it.
    "Safe" covers only the plan's own turns.
    """
}

fn rescue_report() -> Text {
  "Your suit ran flat. The rover took {rescue_days} days to find you and haul you back to the "
    + "lander. Any samples that you hadn't banked have spoiled, and must be drilled again."
}

fn final_report(trek: Expedition) -> Text {
  days = (trek.turn / turns_per_day).with_noun("day", "days")
  rescues = trek.rescues.with_noun("rescue", "rescues")
  mapped = trek.chart.mapped_count() * 100 / terrain.cell_count
  "All {trek.samples.size} samples are banked, after {days} and {rescues}. You mapped {mapped}% "
    + "of the ground. Earth sends its thanks.\n\nFor new ground, start again with a new save file."
}

fn notice(edit app: App, save_file: Path, title: Str, text: Str, width: Size = 50) {
  ui.dialog(title, title, width: :fixed(width), gap: 1, () => {
    ui.text(text)
    ui.label("Press Enter", style: palette.muted)
    if ui.is_pressed(:enter) or ui.is_pressed(:escape) { app.dialog = none }
    if ui.is_pressed(:char('q')) { quit_or_ask(edit app, save_file) }
  })
}

pub fn quit_or_ask(edit app: App, save_file: Path) {
  claim before ui.quit() { is_save_there(old app, save_file) }

  is_save_gone = app.is_save_gone(save_file)
  if is_save_gone or app.has_unsaved_progress() {
    app.dialog = :quitting(is_save_gone)
  } else {
    ui.quit()
  }
}

fn confirm_quit(edit app: App, save_file: Path, is_save_gone: Bool) {
  claim before ui.quit() { is_save_gone or is_save_there(old app, save_file) }

  ui.dialog("quit", "Quit without saving?", gap: 1, () => {
    ui.text(loss_report(app))
    if is_save_gone {
      ui.text("The file no longer holds your save.")
    } else if app.save_memory.is_ahead {
      ui.text("Your save still has a turn that you took back.")
    }

    ui.label("y quit  n keep playing", style: palette.muted)
    if ui.is_pressed(:char('y')) {
      // The save may have gone while the box was open.
      if is_save_gone or not app.is_save_gone(save_file) {
        ui.quit()
      } else {
        app.dialog = :quitting(true)
      }
    }

    if ui.is_pressed(:char('n')) or ui.is_pressed(:escape) { app.dialog = none }
  })
}

fn loss_report(app: App) -> Text {
  (turns, samples) = (app.save_memory.unsaved_turns(app.trek), app.trek.count(:logged))
  var report = "Only a transmission saves."
  if turns != 0 or samples != 0 {
    report.add(" You would lose {turns.with_noun("turn", "turns")} and ")
    report.add("{samples.with_noun("logged sample", "logged samples")}.")
  }

  report
}

// She has never saved, or the file has just been found to hold her last save.
spec fn is_save_there(app: App, save_file: Path) -> Bool {
  app.save_memory.own is none
    or (last radio.holds(path, saved) returned true
      and path == save_file
      and saved == app.save_memory.own)
}
