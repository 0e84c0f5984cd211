// The forecast for one cell, as a strip for the Sun and one for Earth, with a column for each turn.
import extra/tui { Frame, Style }
import ./forecast { Forecast }
import ./palette
import ./sky { Body, Turn, turns_per_day }
import ./terrain { Cell }

pub const height = 3

const label_width = 6

// The strips begin with the turn after `now`, and scroll if need be to show the `marked` one.
pub fn draw(edit frame: Frame, outlooks: Forecast, cell: Cell, now: Turn, marked: Turn?) {
  width = frame.columns - label_width
  first = if marked is some(turn) { max(now + 1, turn - width * 3 / 4) } else { now + 1 }
  for row, body in Body.all {
    frame.put(0, row, body.title, palette.muted)
    for offset in 0..width {
      outlook = outlooks.outlook(cell, body.direction(first + offset)) else {
        frame.put(label_width, row, "No forecast: this ground isn't mapped.", palette.muted)
        break
      }

      tile = palette.strip(body, outlook)
      frame.put(label_width + offset, row, tile.glyphs, tile.style)
    }
  }

  frame.put(0, 2, "Day", palette.muted)
  for turn in first.round_up(turns_per_day)..first + width by turns_per_day {
    (column, label) = (label_width + turn - first, "'{sky.day(turn)}")

    // A number that the edge cut short would name the wrong day.
    frame.put(
      column,
      2,
      if column + label.size <= frame.columns { label } else { "'" },
      palette.muted,
    )
  }

  if marked is some(turn) {
    frame.put(label_width + turn - first, 2, "^", Style { reverse: true })
  }
}
