// What she is told after a turn.
import ./expedition { Expedition }
import ./movement { Action }
import ./projection { Knowledge }
import ./suit { low_charge }
import ./sure_way

// `trek` is as the action has left it, with no rescue. This is empty if there's nothing to say.
pub fn after_turn(trek: Expedition, action: Action) -> Text {
  if action == :drill { return after_drilling(trek) }
  if trek.site_here() is some(site) and trek.samples[site] == :in_ground {
    return "This is site {site + 1}. {on_drilling(Knowledge.of(trek))}"
  }

  if needs_sunlight(trek) { return "Your suit is running low. Find sunlight!" }
  can_bank = trek.count(:logged) > 0 and trek.sees(:earth)
  if can_bank { "Earth is in view. Press t to bank your samples and save." } else { "" }
}

pub fn needs_sunlight(trek: Expedition) -> Bool {
  trek.charge <= low_charge and not trek.sees(:sun)
}

fn after_drilling(trek: Expedition) -> Str {
  if needs_sunlight(trek) {
    "Sample logged. Your suit is running low. Find sunlight!"
  } else {
    "Sample logged. Find a view of Earth, and press t to bank it."
  }
}

// Whether to drill at the site that she stands on.
fn on_drilling(known: Knowledge) -> Str {
  // She's told to drill only if that leaves her a sure way to sunlight.
  claim if result == "Press d to drill." {
    known.after(known.start, :act(:drill)) is some(end) and sure_way.exists_to_sunlight(known, end)
  }

  if known.start.worst <= low_charge {
    return "Your suit is running low, and drilling may leave it flat."
  }

  if sure_way.remains_after_drilling(known) {
    "Press d to drill."
  } else {
    "After drilling you'd have no sure way to sunlight."
  }
}
