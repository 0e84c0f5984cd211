// Reads the screen back as a player would, and compares all that it says with the ground itself.
// The tests use generated ground, where the Sun and Earth differ and the light changes every turn.
import system { FakeDisk, FakeLog }
import extra/tui { Style }
import ./app { App }
import ./expedition { Expedition }
import ./fixtures
import ./forecast { Outlook }
import ./player { landed, play, press, sidebar_column, sidebar_lines, small }
import ./sky { Body, Turn }
import ./terrain { Cell, Terrain, cell_at }

with Fs, Disk, FileInfo, FileControl = FakeDisk.new(), Log = FakeLog.new()

// What the sidebar, and the strips and messages, take from the map.
const columns_beside_map = 26
const rows_below_map = 5

const large = (161, 49)  // This shows all the ground, with a margin.

// The screen with its colors, and the text of its sidebar if it's small.
data Screen { rows: List<List<(Char, Style)>>, sidebar: List<Text> }

fn screen_after(edit state: App, keys: Str, size: (Int, Int) = small) -> Screen {
  (frame, has_quit) = play(edit state, keys, size)
  expect not has_quit
  rows = frame.runs().map(runs => {
    var row = runs.flat_map(run => run.text.char_list().map(char => (char, run.style)))
    row.grow_to(size.0, (' ', Style {}))
    row
  })

  Screen { rows, sidebar: sidebar_lines(frame.text()) }
}

fn Screen.text(self, row: Size, column: Size, width: Size) -> Text {
  @rows[row][column..column + width].map(((char, _)) => "{char}").join("")
}

// A cell of the map, as it's drawn.
data Square { glyphs: Text, style: Style }

// Places each square by counting from the one that shows `marker`, which stands for `anchor`.
fn Screen.map(self, marker: Str, anchor: Cell) -> Map<Cell, Square> {
  var drawn = List<(Int, Int, Square)>()
  for y in 0..@rows.size - rows_below_map {
    for x in 0..(@rows[y].size - columns_beside_map) / 2 {
      drawn.push((x, y, Square { glyphs: @text(y, 2 * x, 2), style: @rows[y][2 * x].1 }))
    }
  }

  (marker_x, marker_y, _) =
    drawn.first_where(((_, _, square)) => square.glyphs == marker) else panic("there's no marker")
  var squares = Map<Cell, Square>()
  for (x, y, square) in drawn {
    if cell_at(anchor.x + x - marker_x, anchor.y + y - marker_y) is some(cell) {
      squares[cell] = square
    } else {
      expect square.glyphs == "  "
    }
  }

  squares
}

type Hue = white | amber | blue | black

fn Square.hue(self) -> Hue {
  :rgb(red, _, blue) = @style.background else panic("the ground has no color")
  warmth = Int(red) - Int(blue)
  if warmth > 50 { return :amber }
  if warmth < -50 { return :blue }
  if red > 100 { :white } else { :black }
}

// How README.md says that ground looks.
table look(has_sun: Bool, has_earth: Bool) -> (Str, Hue) {
  true  | true  => (".'", :white)
  true  | false => (". ", :amber)
  false | true  => (" '", :blue)
  false | false => ("  ", :black)
}

fn Square.shows_light(self, has_sun: Bool, has_earth: Bool) -> Bool {
  (glyphs, hue) = look(has_sun, has_earth)
  @glyphs == glyphs and @hue() == hue
}

fn site_marker(trek: Expedition, index: Size) -> Text {
  mark = match trek.samples[index] {
    :in_ground => if trek.world.sites[index].material == :ice { "*" } else { "o" }
    :logged => "+"
    :banked => "="
  }

  "{mark}{index + 1}"
}

// Checks the squares that show a marker or unmapped ground, and returns the rest.
fn Screen.bare_ground(
  self,
  trek: Expedition,
  cursor: Cell? = none,
  route: [Cell] = [],
) -> Map<Cell, Square> {
  squares = if cursor is some(cell) { @map("[]", cell) } else { @map("@@", trek.position) }
  var bare = Map<Cell, Square>()
  for cell, square in squares {
    if cell == cursor { continue }
    if cell == trek.position {
      expect square.glyphs == "@@"
    } else if square.style.reverse {
      // This points to a site that's out of sight, from the nearest square.
      site = trek.world.sites[Int(square.glyphs[1] - '1')].cell
      expect cell != site and squares.keys().min_by(shown => shown.distance(site)) == cell
    } else if trek.world.sites.find_where(site => site.cell == cell) is some(index) {
      expect square.glyphs == site_marker(trek, index)
    } else if cell == trek.world.lander {
      expect square.glyphs == "/\\"
    } else if route.has(cell) {
      expect square.glyphs == "##"
    } else if trek.chart.at(cell) is none {
      expect square.glyphs == "░░"
    } else {
      bare[cell] = square
    }
  }

  bare
}

// She has wandered from the lander, so neither her cell nor the turn is the one she began with.
fn under_way(seed: u32) -> App {
  var state = landed(seed)
  for heading in [terrain.Heading.south, :west] {
    for _ in 0..6 { _ = state.trek.act(:walk(heading)) }
  }

  state
}

// What a forecast should say of a mapped cell.
data Bounds { lowest: Terrain, highest: Terrain }

fn Bounds.of(trek: Expedition) -> Bounds {
  Bounds {
    lowest: Terrain { heights: trek.chart.heights.map(height => height else 0) },
    highest: Terrain { heights: trek.chart.heights.map(height => height else 2000) },
  }
}

fn Bounds.verdict(self, body: Body, cell: Cell, turn: Turn) -> Outlook {
  if body.is_in_view(@highest, cell, turn) { return :clear }
  if body.is_in_view(@lowest, cell, turn) { :uncertain } else { :blocked }
}

// The keys that open the forecast for a body, some turns ahead.
fn forecast_keys(body: Body, lead: Int) -> Text {
  "f{if body == :earth { "e" } else { "" }}{">".repeat((lead - 1) / 8)}{".".repeat((lead - 1) % 8)}"
}

test "the live map shows the light that falls on each mapped cell now" {
  (seed, size) = each((u32(1), small), (u32(2), large))
  var state = under_way(seed)
  squares = screen_after(edit state, "", size).bare_ground(state.trek)
  ground = state.trek.world.ground
  for cell, square in squares {
    expect square.shows_light(
      Body.sun.is_in_view(ground, cell, 12),
      Body.earth.is_in_view(ground, cell, 12),
    )
  }

  expect Hue.all.all(hue => squares.any((_, square) => square.hue() == hue))
}

test "the forecast map is for the body and the turn that she asked for" {
  (body, lead, size) = each(
    (Body.sun, 1, small),
    (Body.sun, 75, large),
    (Body.earth, 2, large),
    (Body.earth, 43, small),
  )
  var state = under_way(1), seen = Set<Outlook>()
  cursor = Cell { x: state.trek.position.x + 2, y: state.trek.position.y - 1 }
  screen = screen_after(edit state, forecast_keys(body, lead) + "llk", size)
  bounds = Bounds.of(state.trek)
  for cell, square in screen.bare_ground(state.trek, cursor) {
    verdict = bounds.verdict(body, cell, 12 + lead)
    seen.add(verdict)
    match verdict {
      :clear => expect square.shows_light(body == :sun, body == :earth)
      :blocked => expect square.shows_light(false, false)
      :uncertain => expect square.glyphs == "? "
    }
  }

  expect seen.size == 3
}

test "when the time comes, the live map bears out the forecast map" {
  (body, mark) = each((Body.sun, "."), (:earth, "'"))
  var state = landed(3)
  foretold =
    screen_after(edit state, forecast_keys(body, 50)).bare_ground(state.trek, state.trek.position)
  for _ in 0..50 { state.act_by_hand(:rest) }
  live = screen_after(edit state, "f").bare_ground(state.trek)

  expect foretold.count((_, square) => square.glyphs != "? ") > 200
  for cell, square in foretold {
    expect square.glyphs == "? " or square.glyphs.contains(mark) == live[cell].glyphs.contains(mark)
  }
}

test "a site's marker follows its sample" {
  var state = App { trek: fixtures.with_ice() }
  expect screen_after(edit state, "").map("@@", fixtures.lander)[Cell { x: 31, y: 20 }].glyphs
    == "+1"
  expect screen_after(edit state, "t").map("@@", fixtures.lander)[Cell { x: 31, y: 20 }].glyphs
    == "=1"
}

// The strips begin at this column of these rows, on a small screen.
const strip_column = 6
const day_row = 21

table strip_row(body: Body) -> (Size, Str) {
  :sun   => (19, "Sun   ")
  :earth => (20, "Earth ")
}

table wording(verdict: Outlook) -> (Str, Str) {
  :clear     => ("▆", "in view")
  :blocked   => ("_", "hidden")
  :uncertain => ("?", "uncertain")
}

// Checks the strips and the days under them, given the turn of their first column.
fn Screen.check_timeline(self, trek: Expedition, cell: Cell, first: Turn) {
  bounds = Bounds.of(trek)
  width = small.0 - strip_column
  for body in Body.all {
    (row, title) = strip_row(body)
    marks = List.filled_by(width, i => wording(bounds.verdict(body, cell, first + i)).0)
    expect @text(row, 0, small.0) == title + marks.join("")
  }

  days = @text(day_row, strip_column, width)
  for i, byte in days.bytes {
    if byte != '^' { expect (byte == '\'') == ((first + i) % 8 == 0) }
    if (first + i) % 8 == 0 {
      // A day's number is whole, and is left out only where the edge or the marker would cut it.
      number = "{(first + i) / 8 + 1}"
      slot = days[i + 1..].first_bytes(7)
      has_room = slot.size >= number.size and not slot[..number.size].contains("^")
      expect slot.replace("^", " ").trim_end() == if has_room { number } else { "" }
    }
  }
}

fn clock(turn: Turn) -> Text { "Day {turn / 8 + 1}, {(turn * 3 % 24).zero_pad(2)}:00" }

test "as she walks, the instruments tell of her cell now, and the strips of the turns to come" {
  var state = under_way(1), seen = Set<(Body, Bool)>()
  for key in "hhhhhhhkkkkkkkk".chars {
    screen = screen_after(edit state, "{key}")
    trek = state.trek
    expect screen.sidebar[0] == "{clock(trek.turn)}  {trek.world.ground.at(trek.position)} m"
    expect screen.sidebar[1].ends_with(" {trek.charge}%")
    for (row, body) in [(3, Body.sun), (4, Body.earth)] {
      is_in_view = body.is_in_view(trek.world.ground, trek.position, trek.turn)
      seen.add((body, is_in_view))
      expect screen.sidebar[row].starts_with(strip_row(body).1)
      expect screen.sidebar[row].ends_with(if is_in_view { "in view" } else { "hidden" })
    }

    screen.check_timeline(trek, trek.position, trek.turn + 1)
  }

  expect seen.size == 4
}

test "the forecast's sidebar and strips are for the cell and the turn that she asked for" {
  var state = under_way(1), seen = Set<Outlook>()
  cursor = Cell { x: state.trek.position.x - 2, y: state.trek.position.y + 1 }
  bounds = Bounds.of(state.trek)
  _ = press(edit state, "fhhj")
  for lead in 1..=240 by 9 {
    screen = screen_after(edit state, if lead == 1 { "" } else { ">." })
    expect screen.sidebar[0].starts_with("Sun forecast +{lead} turn")
    expect screen.sidebar[1] == clock(12 + lead)
    expect screen.sidebar[2] == "3 steps away, {state.trek.world.ground.at(cursor)} m"
    for (row, body) in [(3, Body.sun), (4, Body.earth)] {
      verdict = bounds.verdict(body, cursor, 12 + lead)
      seen.add(verdict)
      elevation = body.angles(12 + lead).elevation.to_fixed(1)
      expect screen.sidebar[row].starts_with(strip_row(body).1)
      expect screen.sidebar[row].ends_with("{elevation}°  {wording(verdict).1}")
    }

    marked = screen.text(day_row, 0, small.0).find('^') else panic("no turn is marked")
    screen.check_timeline(state.trek, cursor, 12 + lead - (marked - strip_column))
  }

  expect seen.size == 3
}

test "each step does what the sidebar said, which is the worst case if the light is uncertain" {
  var state = under_way(2), seen = Set<Outlook>()
  for key in "hhhjjjkkkkkkkkkkkk".chars {
    prices = screen_after(edit state, "{key}").sidebar[2]
    ground = state.trek.world.ground
    var expected = "Step"
    for (arrow, keys) in [("↑", "\x1b[A"), ("→", "\x1b[C"), ("↓", "\x1b[B"), ("←", "\x1b[D")] {
      var tried = copy state
      _ = press(edit tried, keys)
      change = tried.trek.charge - state.trek.charge
      verdict = Bounds.of(state.trek).verdict(:sun, tried.trek.position, tried.trek.turn)
      seen.add(verdict)
      if verdict == :uncertain {
        climb = max(ground.at(tried.trek.position) - ground.at(state.trek.position), 0)
        expected.add(" {arrow}-{4 + climb / 50}?")
      } else {
        expected.add(" {arrow}{if change < 0 { "" } else { "+" }}{change}")
      }
    }

    expect prices == expected
  }

  expect seen.size == 3
}

test "the plan's map, sidebar and strips are for its last cell and turn, and its route is marked" {
  (body, keys, size) =
    each((Body.sun, "", small), (Body.earth, "e", small), (Body.sun, "ee", large))
  var state = under_way(1), seen = Set<Outlook>()
  Cell { x, y } = state.trek.position
  route = [Cell { x: x + 1, y }, Cell { x: x + 2, y }, Cell { x: x + 2, y: y - 1 }]
  end = Cell { x: x + 2, y: y - 2 }
  bounds = Bounds.of(state.trek)
  for cell, square in screen_after(edit state, "pll     kk{keys}", size)
      .bare_ground(state.trek, end, route) {
    verdict = bounds.verdict(body, cell, 21)
    seen.add(verdict)
    match verdict {
      :clear => expect square.shows_light(body == :sun, body == :earth)
      :blocked => expect square.shows_light(false, false)
      :uncertain => expect square.glyphs == "? "
    }
  }

  expect seen.size == 3
  screen = screen_after(edit state, "")
  expect screen.sidebar[0] == "Plan: 9 turns" and screen.sidebar[1] == clock(21)
  for (row, shown) in [(4, Body.sun), (5, Body.earth)] {
    expect screen.sidebar[row].starts_with(strip_row(shown).1)
    expect screen.sidebar[row].ends_with(wording(bounds.verdict(shown, end, 21)).1)
  }

  expect screen.sidebar[10] == "Map: {body.title} forecast"
  screen.check_timeline(state.trek, end, 22)
}

test "the warning under a safe plan has the color of the other warnings" {
  var state = App { trek: fixtures.after([:walk(:east)]) }
  stranded = screen_after(edit state, "p" + " ".repeat(47))
  flat = screen_after(edit state, " ")
  expect stranded.sidebar[7] == "No sure way to sunlight" and flat.sidebar[6] == "Flat by turn 48"
  expect stranded.rows[7][sidebar_column].1 == flat.rows[6][sidebar_column].1
    and stranded.rows[6][sidebar_column].1.color == :green
}
