// Plays by keys, with the file "save", and reads the screen back.
import extra/term_ui as ui
import extra/tui { Frame }
import ./app { App }
import ./expedition { Expedition }
import ./fixtures { plain_with_pit }
import ./radio
import ./view
import ./world { World }

// Columns and rows. A test has this screen unless it asks for another.
pub const small = (80, 24)

// Where the sidebar begins on that screen.
pub const sidebar_column = 55

// Types the keys. Returns the last frame that was drawn, and whether the game has ended.
pub fn play(edit state: App, keys: Str, size: (Int, Int) = small) -> (Frame, Bool) {
  var session = ui.Session.new(size)
  session.send_keys(keys, uses_alt: false)
  frame = session.render((edit provider) => with ui.View = edit provider {
    view.show(edit state, "save")
  })

  (frame, session.has_quit())
}

// Types the keys, and returns the text on the screen, or "quit" if the game has ended.
pub fn press(edit state: App, keys: Str) -> Text {
  (frame, has_quit) = play(edit state, keys)
  if has_quit { "quit" } else { frame.text() }
}

// A new expedition, with the briefing closed.
pub fn landed(seed: u32 = 1) -> App {
  var state = App.begin(seed)
  _ = press(edit state, "\r")
  state
}

pub fn landed_on(take place: World) -> App { App { trek: Expedition.new(place) } }

pub fn on_the_plain() -> App { landed_on(plain_with_pit()) }

pub fn restarted() -> App { App.resume(radio.load("save") else panic("there's no save")) }

// The sidebar's part of each line.
pub fn sidebar_lines(screen: Str) -> List<Text> {
  screen.lines().map(line => {
    beside_map = line.char_list().last_items(max(line.char_count() - sidebar_column, 0))
    beside_map.map(char => "{char}").join("")
  })
}

// Whether each phrase is a whole line of the sidebar.
pub fn lists(screen: Str, phrases: [Str]) -> Bool {
  lines = sidebar_lines(screen)
  phrases.all(phrase => lines.has(phrase))
}

// Whether the trek's sidebar has this time and this charge.
pub fn shows(screen: Str, time: Str, charge: Int) -> Bool {
  lines = sidebar_lines(screen)
  lines[0].contains(time) and lines[1].ends_with(" {charge}%")
}
