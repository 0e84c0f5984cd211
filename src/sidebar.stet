// The instruments beside the map.
import extra/term_ui as ui
import extra/tui { Run, Style }
import ./app { Query }
import ./expedition { Expedition }
import ./forecast { Outlook }
import ./legend
import ./palette
import ./plan
import ./projection { Knowledge, Projection, Verdict }
import ./sky { Body, Turn, hours_per_turn, turns_per_day }
import ./step_price { Price }
import ./suit { full_charge, low_charge }
import ./sure_way
import ./terrain { Cell, Heading }

const gauge_width = 12

pub fn show_trek(trek: Expedition, known: Knowledge) {
  // "In view" and "hidden" are true of where she stands now.
  claim before show_body(body, turn, outlook) {
    turn == trek.turn and outlook == if trek.sees(body) { Outlook.clear } else { Outlook.blocked }
  }

  ui.label("{clock(trek.turn)}  {trek.world.ground.at(trek.position)} m", style: Style {
    bold: true,
  })

  show_charge(trek)
  ui.styled_text(
    [Run { text: "Step ", style: palette.muted }]
      + Heading.all.map(heading => price_label(known, heading))
  )
  for body in Body.all {
    show_body(body, trek.turn, if trek.sees(body) { :clear } else { :blocked })
  }

  show_sites(trek)
  ui.label("")
  legend.show_live()
}

pub fn show_forecast(trek: Expedition, known: Knowledge, query: Query) {
  // Each verdict is for the cell and the turn that she asked about.
  claim before show_body(body, asked, outlook) {
    asked == trek.turn + query.turns_ahead
      and outlook == known.outlooks.outlook(query.cursor, body.direction(asked))
  }

  turn = trek.turn + query.turns_ahead
  lead = query.turns_ahead.with_noun("turn", "turns")
  ui.label("{query.body.title} forecast +{lead}", style: palette.body(query.body))
  ui.label(clock(turn))
  steps = (query.cursor.x - trek.position.x).abs() + (query.cursor.y - trek.position.y).abs()
  height = if known.chart.at(query.cursor) is some(meters) { "{meters} m" } else { "unmapped" }
  ui.label("{steps.with_noun("step", "steps")} away, {height}")
  for body in Body.all {
    show_body(body, turn, known.outlook(body, query.cursor, turn))
  }

  show_sites(trek)
  ui.label("")
  legend.show_forecast(query.body)
}

pub fn show_plan(known: Knowledge, way: Projection, mapped_body: Body) {
  // Each verdict is for the plan's last cell and turn.
  claim before show_body(body, turn, outlook) {
    turn == way.end().turn
      and outlook == known.outlooks.outlook(way.end().cell, body.direction(turn))
  }

  // "Safe" comes with a warning unless the plan ends with a sure way to sunlight.
  claim if way.verdict() == :safe and not sure_way.exists_to_sunlight(known, way.end()) {
    ui.label("No sure way to sunlight") called
  }

  end = way.end()
  ui.label("Plan: {way.turns().with_noun("turn", "turns")}", style: Style { bold: true })
  ui.label(clock(end.turn))
  ui.label(
    if end.worst == end.best { "Suit {end.worst}%" } else { "Suit {end.worst} to {end.best}%" }
  )
  ui.label("Lowest {way.lowest_charge()}%")
  for body in Body.all {
    show_body(body, end.turn, known.outlook(body, end.cell, end.turn))
  }

  show_verdict(way.verdict())
  is_stranded = sure_way.is_lost_by_safe_plan(known, way)
  ui.label(if is_stranded { "No sure way to sunlight" } else { "" }, style: palette.alarm)
  ui.label("{way.waypoints.size - 1} of {plan.max_entries} entries", style: palette.muted)
  ui.label("")
  legend.show_plan(mapped_body)
}

fn show_verdict(verdict: Verdict) {
  match verdict {
    :safe => ui.label("Safe", style: palette.good)
    :may_run_flat(turn) => ui.label("May run flat at turn {turn}", style: palette.alarm)
    :flat(turn) => ui.label("Flat by turn {turn}", style: palette.alarm)
  }
}

fn clock(turn: Turn) -> Text {
  "Day {sky.day(turn)}, {(turn % turns_per_day * hours_per_turn).zero_pad(2)}:00"
}

fn show_charge(trek: Expedition) {
  filled = (trek.charge * gauge_width).ceil_div(full_charge)
  ui.styled_text([
    Run { text: "Suit ", style: palette.muted },
    Run {
      text: "█".repeat(filled),
      style: if trek.charge <= low_charge { palette.alarm } else { palette.good },
    },
    Run { text: "░".repeat(gauge_width - filled), style: palette.muted },
    Run { text: " {trek.charge}%" },
  ])
}

// What a step would do to her charge. "!!" marks one that would leave her suit flat, and "?" a
// price that's the worst case. A step that has no price is left blank.
fn price_label(known: Knowledge, heading: Heading) -> Run {
  (figure, style) = match step_price.estimate(known, heading) {
    some(price) => price_figure(price, known.start.worst)
    none => ("  ", palette.muted)
  }

  // The longest figures do without a gap, so that all four fit.
  Run { text: "{arrow_for(heading)}{figure}{if figure.size < 4 { " " } else { "" }}", style }
}

fn price_figure(price: Price, charge: suit.Charge) -> (Text, Style) {
  if price.charge == 0 {
    return (if price.is_certain { "!!" } else { "!?" }, palette.alarm)
  }

  change = price.charge - charge
  figure = "{change}{if price.is_certain { "" } else { "?" }}"
  if change < 0 { (figure, Style {}) } else { ("+{figure}", palette.good) }
}

table arrow_for(heading: Heading) -> Str {
  :north => "↑"
  :east  => "→"
  :south => "↓"
  :west  => "←"
}

fn show_body(body: Body, turn: Turn, outlook: Outlook?) {
  angles = body.angles(turn)
  place = "{compass_point(angles.bearing).pad_end(2)} {angles.elevation.to_fixed(1)}°"
  verdict = if outlook is some(shown) {
    Run { text: outlook_words(shown), style: palette.strip(body, shown).style }
  } else {
    Run { text: "" }
  }

  ui.styled_text([
    Run { text: body.title.pad_end(6), style: palette.muted },
    Run { text: "{place}  " },
    verdict,
  ])
}

table outlook_words(outlook: Outlook) -> Str {
  :clear     => "in view"
  :blocked   => "hidden"
  :uncertain => "uncertain"
}

fn show_sites(trek: Expedition) {
  ui.label("")
  ui.label("Banked {trek.count(:banked)} of {trek.samples.size}", style: Style { bold: true })
  for index in 0..trek.samples.size { show_site(trek, index) }
}

fn show_site(trek: Expedition, index: Size) {
  site = trek.world.sites[index]
  tile = palette.site(index, site.material, trek.samples[index])
  status = match trek.samples[index] {
    :in_ground => Run { text: directions(trek.position, site.cell) }
    :logged => Run { text: "logged, not sent", style: palette.body(:sun) }
    :banked => Run { text: "banked", style: palette.good }
  }

  ui.styled_text([
    Run { text: tile.glyphs, style: tile.style },
    Run { text: " {site.material.name.pad_end(5)}" },
    status,
  ])
}

fn directions(from: Cell, to: Cell) -> Text {
  if from == to { return "here" }
  bearing = F64(to.x - from.x).atan2(F64(from.y - to.y)).to_degrees()
  "{from.distance(to).to_fixed(0).pad_start(2)} km {compass_point(bearing)}"
}

const compass_points: List<Text> = ["N", "NE", "E", "SE", "S", "SW", "W", "NW"]

fn compass_point(bearing: F64) -> Text {
  eighths = (bearing / 45.0).round().to_int() else panic("a bearing isn't finite")
  compass_points[eighths.floor_mod(8)]
}

expect clock(0) == "Day 1, 00:00" and clock(15) == "Day 2, 21:00"
expect compass_point(-8.0) == "N" and compass_point(-90.0) == "W" and compass_point(130.0) == "SE"
expect directions(Cell { x: 20, y: 20 }, Cell { x: 12, y: 14 }) == "10 km NW"
