// The boxes that interrupt play. No key that walks or rests closes one, since it may be held down.
import extra/term_ui as ui
import ./app { App, Dialog }
import ./expedition { rescue_days }
import ./palette

pub fn show(edit app: App, dialog: Dialog) {
  match dialog {
    :rescued => notice(
      edit app,
      "Blackout",
      "Your suit ran flat. The rover took {rescue_days} days to find you and haul you back to the lander.",
    )
  }
}

fn notice(edit app: App, title: Str, text: Str) {
  ui.dialog(title, title, gap: 1, () => {
    ui.text(text)
    ui.label("Press Enter", style: palette.muted)
    if ui.is_pressed(:enter) or ui.is_pressed(:escape) { app.dialog = none }
  })
}
