import random
import system { FakeDisk, FakeLog }
import ./app { Revision }
import ./terrain { Heading }
import ./expedition { Expedition }
import ./fixtures
import ./movement { Action }
import ./world
import ./radio

with Fs, Disk, FileInfo, FileControl = FakeDisk.new(), Log = FakeLog.new()

// Adds runs of steps and rests, with the odd transmission or shortcut, to what's left of the plan.
fn draft_at_random(edit state: App, edit rng: random.Rng) {
  for _ in 0..1 + rng.below(4) {
    (revision, times): (Revision, Int) = match rng.below(8) {
      0 => (:seek(:sun), 1)
      1 => (:seek(:earth), 1)
      2 | 3 => (:add(:act(:rest)), rng.below(40))
      else => (:add(:act(:walk(Heading.all[rng.below(4)]))), rng.below(12))
    }

    for _ in 0..times { state.revise(revision) }
    if rng.below(2) == 0 { state.revise(:add(:transmit)) }
  }

  // Half the time she lingers, until the plan is only just unsafe.
  known = Knowledge.of(state.trek)
  for _ in 0..rng.below(2) * 50 {
    if known.project(state.draft.entries).verdict() != :safe { break }
    state.revise(:add(:act(:rest)))
  }
}

// She has just landed on real ground, or is in the pit with little charge and uncertain light
// around.
fn starts() -> List<Expedition> {
  List.filled_by(12, seed => Expedition.new(world.generate(u32(seed)))) + List.filled_by(
    8,
    i => fixtures.after([Action.walk(:east)] + List.filled(36 + i, Action.rest)),
  )
}

test "following is just like pressing the keys, keeps between the cases, and never needs a rescue" {
  set_time_limit(120s)
  var rng = random.new(1), seen = Set<Text>()
  for game, trek in starts() {
    var state = App { trek }
    for _ in 0..4 {
      draft_at_random(edit state, edit rng)
      var by_hand = copy state
      entries = copy state.draft.entries
      if entries.is_empty() { continue }
      way = Knowledge.of(state.trek).project(entries)
      follow(edit state, "./{game}.save")

      tried = entries.size - state.draft.entries.size
      for i, entry in entries[..tried] {
        match entry {
          :act(action) => by_hand.act_by_hand(action)
          :transmit => _ = by_hand.transmit("./{game}-by-hand.save")
        }

        expect way.waypoints[i + 1].worst <= by_hand.trek.charge <= way.waypoints[i + 1].best
      }

      expect state.trek == by_hand.trek and state.save_memory == by_hand.save_memory
      expect radio.load("./{game}.save") == radio.load("./{game}-by-hand.save")
      expect state.draft.entries == entries[tried..] and state.trek.rescues == 0
      expect state.message.text().starts_with("Followed {tried} of {entries.size}.")
      expect state.message.text().lines().all(line => line.size <= 80)
      if way.verdict() == :safe { expect not state.message.text().contains("flat") }
      for ending in Ending.all {
        if state.message.text().contains(ending.message) { seen.add(ending.name) }
      }

      if rng.below(2) == 0 { state.revise(:clear) }
    }
  }

  expect seen.keys().sorted() == ["finished", "flat", "not_sent", "risky"]
}
