// What the screen shows, and what each key does.
import extra/term_ui as ui
import extra/tui { Frame, Key }
import ./app { App, Query, View }
import ./dialogs
import ./expedition { Expedition, keeps_gains }
import ./following
import ./map_view
import ./message { Message }
import ./palette
import ./plan { Plan }
import ./projection { Knowledge }
import ./sidebar
import ./sky { Body, turns_per_day }
import ./terrain { Heading }
import ./timeline

const sidebar_width = 25

// This runs again after every key, so the state changes only inside a handler.
pub fn show(edit app: App, save_file: Path) {
  // No key changes the world, takes back a banked sample or erases part of her map.
  claim keeps_gains(old app.trek, app.trek)

  // The forecast's map and sidebar are given what she knows, and the question that she asked.
  claim before map_view.draw_forecast(_, trek, known, asked) {
    trek == old app.trek and known == Knowledge.of(trek) and old app.view == :forecast(asked)
  }

  claim before sidebar.show_forecast(trek, known, asked) {
    trek == old app.trek and known == Knowledge.of(trek) and old app.view == :forecast(asked)
  }

  match app.view {
    :trek => show_trek(app.trek)
    :forecast(query) => show_forecast(app.trek, query)
    :plan(body) => show_plan(app.trek, app.draft, body)
  }

  show_message_and_hints(app.message, app.view)
  match app.view {
    :trek => handle_trek_keys(edit app, save_file)
    :forecast(_) => handle_forecast_keys(edit app)
    :plan(body) => handle_plan_keys(edit app, body, save_file)
  }

  if ui.is_pressed(:char('?')) { app.dialog = :briefing }
  if ui.is_pressed(:char('q')) { dialogs.quit_or_ask(edit app, save_file) }
  if app.dialog is some(dialog) { dialogs.show(edit app, dialog, save_file) }
}

// Every view has a map, a sidebar beside it, and the strips under both.
fn lay_out(draw_map: fn(edit Frame), show_sidebar: fn(), draw_strips: fn(edit Frame)) {
  ui.row(height: :fill, gap: 1, () => {
    ui.canvas(draw: draw_map)
    ui.column(width: :fixed(sidebar_width), show_sidebar)
  })

  ui.canvas(height: :fixed(timeline.height), draw_strips)
}

// A message's second line takes the place of the hints, so that nothing else moves.
fn show_message_and_hints(message: Message, view: View) {
  ui.label(message.first_line)
  if message.second_line.is_empty() {
    ui.label(key_hints(view), style: palette.muted)
  } else {
    ui.label(message.second_line)
  }
}

table key_hints(view: View) -> Str {
  :trek        => "arrows walk  space rest  d drill  t transmit  p plan  f forecast  ? help  q quit"
  :forecast(_) => "arrows look  , . a turn  < > a day  e Sun or Earth  f back"
  :plan(_)     => "s Sun  r radio  w wait  Backspace undo  c clear  e map  Enter follow  p back"
}

fn show_trek(trek: Expedition) {
  // The prices and the strips go by what she knows, and are for where she stands now.
  claim before sidebar.show_trek(shown, source) { shown == trek and source == Knowledge.of(trek) }
  claim before timeline.draw(_, given, cell, now, marked) {
    given == Knowledge.of(trek) and cell == trek.position and now == trek.turn and marked is none
  }

  known = Knowledge.of(trek)
  lay_out(
    (edit frame) => map_view.draw_live(edit frame, trek),
    () => sidebar.show_trek(trek, known),
    (edit frame) => timeline.draw(edit frame, known, trek.position, trek.turn, none),
  )
}

fn handle_trek_keys(edit app: App, save_file: Path) {
  if pressed_heading() is some(heading) { app.act_by_hand(:walk(heading)) }
  if ui.is_pressed(:char(' ')) { app.act_by_hand(:rest) }
  if ui.is_pressed(:char('d')) { app.act_by_hand(:drill) }
  if ui.is_pressed(:char('u')) { app.take_back() }
  if ui.is_pressed(:char('t')) { _ = app.transmit(save_file) }
  if ui.is_pressed(:char('f')) { app.open(:forecast(Query { cursor: app.trek.position })) }
  if ui.is_pressed(:char('p')) { app.open(:plan(:sun)) }
}

fn show_plan(trek: Expedition, draft: Plan, body: Body) {
  // The map, the sidebar and the strips all tell of this plan.
  claim before map_view.draw_plan(_, _, source, shown, mapped) {
    source == Knowledge.of(trek) and shown == source.project(draft.entries) and mapped == body
  }

  claim before sidebar.show_plan(source, shown, _) {
    source == Knowledge.of(trek) and shown == source.project(draft.entries)
  }

  claim before timeline.draw(_, given, cell, now, marked) {
    last_point = Knowledge.of(trek).project(draft.entries).end()
    given == Knowledge.of(trek)
      and cell == last_point.cell
      and now == last_point.turn
      and marked is none
  }

  known = Knowledge.of(trek)
  way = known.project(draft.entries)
  end = way.end()
  lay_out(
    (edit frame) => map_view.draw_plan(edit frame, trek, known, way, body),
    () => sidebar.show_plan(known, way, body),
    (edit frame) => timeline.draw(edit frame, known, end.cell, end.turn, none),
  )
}

fn handle_plan_keys(edit app: App, body: Body, save_file: Path) {
  if pressed_heading() is some(heading) { app.revise(:add(:act(:walk(heading)))) }
  if ui.is_pressed(:char(' ')) { app.revise(:add(:act(:rest))) }
  if ui.is_pressed(:char('d')) { app.revise(:add(:act(:drill))) }
  if ui.is_pressed(:char('t')) { app.revise(:add(:transmit)) }
  if is_backspace_pressed() { app.revise(:remove_last) }
  if ui.is_pressed(:char('c')) { app.revise(:clear) }
  if ui.is_pressed(:char('s')) { app.revise(:seek(:sun)) }
  if ui.is_pressed(:char('r')) { app.revise(:seek(:earth)) }
  if ui.is_pressed(:char('w')) { app.revise(:recharge) }
  if ui.is_pressed(:char('e')) { app.view = :plan(body.other()) }
  if ui.is_pressed(:char('p')) or ui.is_pressed(:escape) { app.open(:trek) }
  if ui.is_pressed(:enter) { following.follow(edit app, save_file) }
}

// Some terminals send Ctrl-H for it.
fn is_backspace_pressed() -> Bool {
  ui.is_pressed(:backspace) or ui.is_pressed(:char('h'), mods: :ctrl)
}

fn show_forecast(trek: Expedition, query: Query) {
  claim before timeline.draw(_, given, cell, now, marked) {
    given == Knowledge.of(trek)
      and cell == query.cursor
      and now == trek.turn
      and marked == trek.turn + query.turns_ahead
  }

  known = Knowledge.of(trek)
  turn = trek.turn + query.turns_ahead
  lay_out(
    (edit frame) => map_view.draw_forecast(edit frame, trek, known, query),
    () => sidebar.show_forecast(trek, known, query),
    (edit frame) => timeline.draw(edit frame, known, query.cursor, trek.turn, turn),
  )
}

fn handle_forecast_keys(edit app: App) {
  :forecast(query) = edit app.view else return
  if pressed_heading() is some(heading) { query.move(heading) }
  if ui.is_pressed(:char(',')) { query.shift(-1) }
  if ui.is_pressed(:char('.')) { query.shift(1) }
  if ui.is_pressed(:char('<')) { query.shift(-turns_per_day) }
  if ui.is_pressed(:char('>')) { query.shift(turns_per_day) }
  if ui.is_pressed(:char('e')) { query.switch_body() }
  if ui.is_pressed(:char('f')) or ui.is_pressed(:escape) { app.open(:trek) }
}

table heading_keys(heading: Heading) -> (Key, Char) {
  :north => (:up, 'k')
  :east  => (:right, 'l')
  :south => (:down, 'j')
  :west  => (:left, 'h')
}

fn pressed_heading() -> Heading? {
  for heading in Heading.all {
    (arrow, letter) = heading_keys(heading)
    if ui.is_pressed(arrow) or ui.is_pressed(:char(letter)) { return heading }
  }

  none
}
