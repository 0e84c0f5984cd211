// The proofs about taking a turn back, from any state of the game. The game never calls these.
import ./app { App }
import ./movement { Action }

// A turn that she takes back has cost her no time and no charge, and she keeps what it mapped.
pub fn costs_nothing(edit app: App, action: Action) -> Bool {
  claim result

  before = copy app.trek
  _ = app.take_turn(action) catch _ { return true }
  if app.trek.rescues != before.rescues { return true }

  mapped = copy app.trek.chart
  app.take_back()
  app.trek.turn == before.turn
    and app.trek.charge == before.charge
    and app.trek.position == before.position
    and app.trek.samples == before.samples
    and app.trek.chart == mapped
}

// Taking a turn back and then taking it again leaves her just as taking it once did.
pub fn can_be_taken_again(edit app: App, action: Action) -> Bool {
  claim result

  rescues = app.trek.rescues
  _ = app.take_turn(action) catch _ { return true }
  if app.trek.rescues != rescues { return true }

  once = copy app.trek
  app.take_back()
  _ = app.take_turn(action) catch _ { return false }
  app.trek == once
}

// Neither a rescue nor the turn before it can be taken back.
pub fn rescue_stands(edit app: App, action: Action) -> Bool {
  claim result

  rescues = app.trek.rescues
  _ = app.take_turn(action) catch _ { return true }
  if app.trek.rescues == rescues { return true }

  rescued = copy app.trek
  app.take_back()
  app.trek == rescued
}
