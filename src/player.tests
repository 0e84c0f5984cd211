// Plays by keys, on a screen of 80 by 24, with the file "save".
import extra/term_ui as ui
import ./app { App }
import ./expedition { Expedition }
import ./fixtures { plain_with_pit }
import ./view

// Types the keys, and returns the text on the screen, or "quit" if the game has ended.
pub fn press(edit state: App, keys: Str) -> Text {
  var session = ui.Session.new((80, 24))
  session.send_keys(keys, uses_alt: false)
  frame = session.render((edit provider) => with ui.View = edit provider {
    view.show(edit state, "save")
  })

  if session.has_quit() { "quit" } else { frame.text() }
}

// A new expedition on seed 1, with the briefing closed.
pub fn landed() -> App {
  var state = App.begin(1)
  _ = press(edit state, "\r")
  state
}

pub fn on_the_plain() -> App { App { trek: Expedition.new(plain_with_pit()) } }

pub fn shows(screen: Str, time: Str, charge: Int) -> Bool {
  screen.lines()[0].contains(time) and screen.lines()[1].ends_with(" {charge}%")
}
