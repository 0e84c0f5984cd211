// The key to the map's colors.
import extra/term_ui as ui
import extra/tui { Run }
import ./palette { Tile }
import ./sky { Body }

// The samples are drawn as ground of this height.
const typical_height = 1600

pub fn show_live() {
  pair(swatch(true, true), "both", swatch(true, false), "Sun")
  pair(swatch(false, true), "Earth", swatch(false, false), "neither")
  pair(palette.lander, "lander", palette.unmapped, "unmapped")
}

pub fn show_forecast(body: Body) {
  clear = palette.forecast_ground(body, :clear, typical_height)
  blocked = palette.forecast_ground(body, :blocked, typical_height)
  uncertain = palette.forecast_ground(body, :uncertain, typical_height)
  pair(clear, "in view", uncertain, "uncertain")
  pair(blocked, "hidden", palette.unmapped, "unmapped")
}

pub fn show_plan(body: Body) {
  ui.label("Map: {body.title} forecast", style: palette.body(body))
  show_forecast(body)
  pair(palette.route, "route", palette.cursor, "its end")
}

fn swatch(has_sun: Bool, has_earth: Bool) -> Tile {
  palette.ground(has_sun, has_earth, typical_height)
}

fn pair(left: Tile, left_name: Str, right: Tile, right_name: Str) {
  ui.styled_text([
    Run { text: left.glyphs, style: left.style },
    Run { text: " {left_name.pad_end(9)}", style: palette.muted },
    Run { text: right.glyphs, style: right.style },
    Run { text: " {right_name}", style: palette.muted },
  ])
}
