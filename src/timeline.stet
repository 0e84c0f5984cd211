// The forecast for one cell, as a strip for the Sun and one for Earth, with a column for each turn.
import extra/tui { Frame, Style }
import ./palette
import ./projection { Knowledge }
import ./sky { Body, Turn, turns_per_day }
import ./terrain { Cell }

pub const height = 3

const label_width = 6

// The strips begin with the turn after `now`, and scroll if need be to show the `marked` one.
pub fn draw(edit frame: Frame, known: Knowledge, cell: Cell, now: Turn, marked: Turn?) {
  claim before draw_strip(_, source, place, _, start) {
    source == known and place == cell and (start == now + 1 or marked is not none)
  }

  width = frame.columns - label_width
  first = if marked is some(turn) { max(now + 1, turn - width * 3 / 4) } else { now + 1 }
  for body in Body.all { draw_strip(edit frame, known, cell, body, first) }

  frame.put(0, 2, "Day", palette.muted)
  for turn in first.round_up(turns_per_day)..first + width by turns_per_day {
    (column, label) = (label_width + turn - first, "'{sky.day(turn)}")

    // A number that the edge or the marker cut short would name the wrong day.
    is_covered = marked is some(at) and turn < at < turn + label.size
    fits = column + label.size <= frame.columns and not is_covered
    frame.put(column, 2, if fits { label } else { "'" }, palette.muted)
  }

  if marked is some(turn) {
    frame.put(label_width + turn - first, 2, "^", Style { reverse: true })
  }
}

fn draw_strip(edit frame: Frame, known: Knowledge, cell: Cell, body: Body, first: Turn) {
  // Each column has the forecast for its own turn.
  claim before Frame.put(_, column, _, text, _) {
    if column >= label_width {
      match known.outlooks.outlook(cell, body.direction(first + column - label_width)) {
        some(:clear) => text == "▆"
        some(:blocked) => text == "_"
        some(:uncertain) => text == "?"
        none => text.starts_with("No forecast")
      }
    }
  }

  row = Int(body)
  frame.put(0, row, body.title, palette.muted)
  for offset in 0..frame.columns - label_width {
    outlook = known.outlook(body, cell, first + offset) else return frame.put(
      label_width,
      row,
      "No forecast: this ground isn't mapped.",
      palette.muted,
    )

    tile = palette.strip(body, outlook)
    frame.put(label_width + offset, row, tile.glyphs, tile.style)
  }
}
