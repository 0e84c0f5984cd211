// The boxes that interrupt play. No key that walks or rests closes one, since it may be held down.
import extra/term_ui as ui
import ./app { App, Dialog }
import ./expedition { rescue_days }
import ./palette
import ./sky { turns_per_day }

pub fn show(edit app: App, dialog: Dialog) {
  match dialog {
    :rescued => notice(
      edit app,
      "Blackout",
      "Your suit ran flat. The rover took {rescue_days} days to find you and haul you back to the lander. Any samples that you hadn't banked have spoiled, and must be drilled again.",
    )
    :complete => notice(
      edit app,
      "Survey complete",
      "All {app.trek.samples.size} samples are banked, after {(app.trek.turn / turns_per_day).with_noun("day", "days")} and {app.trek.rescues.with_noun("rescue", "rescues")}. Earth sends its thanks.",
    )
  }
}

fn notice(edit app: App, title: Str, text: Str) {
  ui.dialog(title, title, gap: 1, () => {
    ui.text(text)
    ui.label("Press Enter", style: palette.muted)
    if ui.is_pressed(:enter) or ui.is_pressed(:escape) { app.dialog = none }
  })
}
