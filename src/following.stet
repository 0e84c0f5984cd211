// Carries out a plan, for as long as that's safe.
import ./app { App }
import ./projection { Entry, Knowledge }

// Why she stopped.
table Ending | message: Str {
  finished   | "That's the whole plan."
  flat       | "What's left would run your suit flat."
  risky      | "The next could run your suit flat."
  not_sent   | "The transmission failed."
  won        | "Every sample is banked."
}

// Returns to the trek, and leaves in the plan the entries that she doesn't try.
pub fn follow(edit app: App, save_file: Path) {
  app.close_plan()
  var draft = copy app.draft
  total = draft.entries.size
  if total == 0 { return app.message.add("The plan is empty.") }

  (tried, ending) = carry_out(edit app, draft.entries, save_file)
  var report = "Followed {tried} of {total}. {ending.message}"

  // A transmission's message has replaced the warning, before she could read it.
  if draft.entries[..tried].last() == :transmit and app.needs_sunlight() {
    report.add(" Suit running low!")
  }

  app.message = if app.message.is_empty() { report } else { "{report}\n{app.message}" }
  draft.remove_first(tried)
  app.draft = draft
}

// Returns how many entries she tried.
fn carry_out(edit app: App, entries: [Entry], save_file: Path) -> (Size, Ending) {
  for i, entry in entries {
    if danger(Knowledge.of(app.trek), entries[i..]) is some(ending) { return (i, ending) }
    match entry {
      :act(action) => app.perform(action) catch _ { panic("a plan has no action that's refused") }
      :transmit => {
        if not app.transmit(save_file) { return (i + 1, :not_sent) }
        if app.trek.is_complete() { return (i + 1, :won) }
      }
    }
  }

  (entries.size, :finished)
}

// Why she mustn't start on what remains of a plan, if there's a reason.
fn danger(known: Knowledge, remaining: [Entry]) -> Ending? {
  require remaining.size > 0

  way = known.project(remaining)
  if way.verdict() is :flat(_) { return :flat }
  if way.waypoints[1].worst == 0 { :risky } else { none }
}
