// Adds many entries to a plan at once. Each goes through `Plan.add`, as if she had typed it.
import ./movement { Action }
import ./plan { Plan }
import ./projection { Knowledge }
import ./sky { Body }
import ./suit { full_charge }
import ./sure_way

// Why a shortcut adds nothing.
pub type Impasse = already_there(Body) | no_way(Body) | no_rest

pub table explain(impasse: Impasse) -> Str {
  :already_there(:sun)   => "The plan already ends in certain sunlight."
  :already_there(:earth) => "The plan already ends with a certain view of Earth."
  :no_way(:sun)          => "There's no way to certain sunlight that's safe and fits in the plan."
  :no_way(:earth)        => "There's no way to a certain view of Earth that's safe and fits in the plan."
  :no_rest               => "No rest to add: that needs a suit of 1 to 99%, certain sunlight and room."
}

// Adds the quickest safe way to have the Sun, or Earth, certainly in view.
pub fn seek(edit draft: Plan, known: Knowledge, body: Body) {
  end = known.project(draft.entries).end()
  if known.outlook(body, end.cell, end.turn) == :clear { fail Impasse.already_there(body) }
  actions = sure_way.search(known, end, body, draft.room()) else fail Impasse.no_way(body)
  for action in actions { add(edit draft, known, action) }
}

// Adds rests for as long as they're sure to charge her suit.
pub fn recharge(edit draft: Plan, known: Knowledge) {
  if not can_recharge(draft, known) { fail Impasse.no_rest }
  while can_recharge(draft, known) { add(edit draft, known, :rest) }
}

fn can_recharge(draft: Plan, known: Knowledge) -> Bool {
  end = known.project(draft.entries).end()
  0 < end.worst < full_charge
    and known.outlook(:sun, end.cell, end.turn + 1) == :clear
    and draft.room() > 0
}

fn add(edit draft: Plan, known: Knowledge, action: Action) {
  draft.add(known, :act(action)) catch _ { panic("a shortcut is safe, mapped and short enough") }
}
