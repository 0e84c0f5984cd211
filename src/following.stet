// Carries out a plan, for as long as that's safe.
import ./advice
import ./app { App }
import ./expedition { keeps_gains }
import ./message { Message }
import ./projection { Entry, Knowledge }

// Why she stopped.
table Ending | message: Str {
  finished   | "That's the whole plan."
  flat       | "What's left would run your suit flat."
  risky      | "The next could run your suit flat."
  not_sent   | "The transmission failed."
  won        | "Every sample is banked."
}

// Returns to the trek, and leaves in the plan the entries that she doesn't try.
pub fn follow(edit app: App, save_file: Path) {
  // It never ends in a rescue.
  claim app.trek.rescues == old app.trek.rescues
  claim keeps_gains(old app.trek, app.trek)

  // Her advice goes by what she knows where she stops, and nothing else.
  claim every advice.on_drilling(known) returned _ { known == Knowledge.of(app.trek) }

  app.open(:trek)
  var draft = copy app.draft
  if draft.entries.is_empty() {
    app.message = Message("The plan is empty.")
    return
  }

  (tried, ending) = carry_out(edit app, draft.entries, save_file)
  app.message = report(app, draft.entries, tried, ending)
  draft.remove_first(tried)
  app.draft = draft
}

// How far she got and why, and under that what the last entry's key would have told her.
fn report(app: App, entries: [Entry], tried: Size, ending: Ending) -> Message {
  summary = "Followed {tried} of {entries.size}. {ending.message}"
  match entries[..tried].last() {
    none => Message(summary)
    some(:act(action)) => Message(summary, advice.after_turn(app.trek, action))
    // A transmission has left its own message, which says nothing of her suit.
    some(:transmit) => Message(
      if advice.needs_sunlight(app.trek) { "{summary} Suit running low!" } else { summary },
      app.message.text(),
    )
  }
}

// Returns how many entries she tried.
fn carry_out(edit app: App, entries: [Entry], save_file: Path) -> (Size, Ending) {
  claim app.trek.rescues == old app.trek.rescues and keeps_gains(old app.trek, app.trek)

  // A plan that was shown as safe is never stopped for the suit's sake.
  spec at_first = Knowledge.of(old app.trek)
  claim if at_first.project(entries) returns planned and planned.verdict() returns :safe {
    result.1 is not :flat | :risky
  }

  // She is always where the first projection put her, with at least its worst charge.
  for i, entry in entries {
    invariant app.trek.rescues == old app.trek.rescues and keeps_gains(old app.trek, app.trek)
    invariant if at_first.project(entries) returns planned {
      point = planned.waypoints[i]
      app.trek.position == point.cell
        and app.trek.turn == point.turn
        and app.trek.charge >= point.worst
    }

    known = Knowledge.of(app.trek)
    way = known.project(entries[i..])
    proof if at_first.project(entries) returns planned {
      prove every j in 0..way.waypoints.size {
        way.waypoints[j].is_as_good_as(planned.waypoints[i + j])
      } by {
        projection.only_improves(at_first, entries, planned.waypoints, i, known, way.waypoints, j)
      }
    }

    if way.verdict() is :flat(_) { return (i, :flat) }
    if way.waypoints[1].worst == 0 { return (i, :risky) }
    match entry {
      :act(action) => {
        proof projection.brackets_turn(
          known,
          known.start,
          action,
          way.waypoints[1],
          app.trek.world.ground,
        )
        _ = app.take_turn(action) catch _ { panic("a plan has no action that's refused") }
      }
      :transmit => {
        if not app.transmit(save_file) { return (i + 1, :not_sent) }
        if app.trek.is_complete() { return (i + 1, :won) }
      }
    }
  }

  (entries.size, :finished)
}
