// How ground looks in each kind of light. The glyphs repeat what the colors say, for terminals and
// players that can't tell colors apart.
import extra/tui { Color, Style }
import ./expedition { Sample }
import ./forecast { Outlook }
import ./sky { Body }
import ./terrain { Height, max_height }
import ./world { Material }

pub const muted = Style { dim: true }
pub const good = Style { color: :green }
pub const alarm = Style { color: :red, bold: true }

pub table body(source: Body) -> Style {
  :sun   => Style { color: :rgb(255, 205, 110), bold: true }
  :earth => Style { color: :rgb(110, 165, 255), bold: true }
}

pub data Tile { glyphs: Text, style: Style }

// The same marker in outline, for something that lies beyond the edge of the screen.
pub fn Tile.as_pointer(self) -> Tile {
  Tile { glyphs: @glyphs, style: Style { ..@style, reverse: true } }
}

pub const unmapped = Tile {
  glyphs: "░░",
  style: Style { color: :rgb(62, 88, 72), background: :rgb(18, 28, 22) },
}

pub const surveyor = Tile {
  glyphs: "@@",
  style: Style { color: :rgb(255, 255, 255), background: :rgb(215, 40, 40), bold: true },
}

pub const cursor = Tile {
  glyphs: "[]",
  style: Style { color: :rgb(0, 0, 0), background: :rgb(255, 255, 255) },
}

pub const route = Tile {
  glyphs: "##",
  style: Style { color: :rgb(255, 255, 255), background: :rgb(20, 130, 110) },
}

pub const lander = Tile {
  glyphs: "/\\",
  style: Style { color: :rgb(255, 255, 255), background: :rgb(110, 60, 170), bold: true },
}

// Sites are numbered from 1 on the screen.
pub fn site(index: Size, material: Material, sample: Sample) -> Tile {
  (mark, shade) = site_marks(material, sample)
  Tile {
    glyphs: "{mark}{index + 1}",
    style: Style { color: :rgb(0, 0, 0), background: color(shade) },
  }
}

table site_marks(material: Material, sample: Sample) -> (Str, Rgb) {
  :ice  | :in_ground => ("*", (90, 235, 255))
  :rock | :in_ground => ("o", (255, 140, 210))
  _     | :logged    => ("+", (255, 240, 70))
  _     | :banked    => ("=", (80, 190, 100))
}

type Rgb = (Int, Int, Int)

// Each kind of light has a color for the lowest ground, and one for the highest. These ramps keep
// their hue when a terminal rounds them to 256 colors.
table tints(has_sun: Bool, has_earth: Bool) -> (Rgb, Rgb) {
  true  | true  => ((120, 118, 112), (255, 253, 240))
  true  | false => ((135, 95, 15), (255, 215, 135))
  false | true  => ((5, 25, 85), (45, 110, 205))
  false | false => ((0, 0, 4), (66, 62, 76))
}

pub fn ground(has_sun: Bool, has_earth: Bool, height: Height) -> Tile {
  (low, high) = tints(has_sun, has_earth)

  // Most ground is in the upper half of the range, so that half gets most of the contrast.
  shade = mix(low, high, height * height * 100 / (max_height * max_height))
  ink = if has_sun { mix(shade, (0, 0, 0), 25) } else { mix(shade, (255, 255, 255), 25) }
  Tile {
    glyphs: "{if has_sun { "." } else { " " }}{if has_earth { "'" } else { " " }}",
    style: Style { color: color(ink), background: color(shade) },
  }
}

pub fn forecast_ground(source: Body, outlook: Outlook, height: Height) -> Tile {
  match outlook {
    :clear => ground(source == :sun, source == :earth, height)
    :blocked => ground(false, false, height)
    :uncertain => Tile {
      glyphs: "? ",
      style: Style { color: doubt, background: :rgb(84, 52, 104) },
    }
  }
}

const doubt = Color.rgb(205, 160, 240)

// One turn of a timeline.
pub fn strip(source: Body, outlook: Outlook) -> Tile {
  match outlook {
    :clear => Tile { glyphs: "▆", style: body(source) }
    :blocked => Tile { glyphs: "_", style: muted }
    :uncertain => Tile { glyphs: "?", style: Style { color: doubt } }
  }
}

fn mix(from: Rgb, to: Rgb, percent: Int) -> Rgb {
  (
    from.0 + (to.0 - from.0) * percent / 100,
    from.1 + (to.1 - from.1) * percent / 100,
    from.2 + (to.2 - from.2) * percent / 100,
  )
}

fn color(rgb: Rgb) -> Color { :rgb(u8(rgb.0), u8(rgb.1), u8(rgb.2)) }
