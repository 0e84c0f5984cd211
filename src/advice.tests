import ./app { App }
import ./fixtures { after }

test "at every charge, she's warned if she is low and in shadow, and advice to drill is safe" {
  // She waits in the pit, and then does any two things.
  var waiting = after([:walk(:east)])
  actions: List<Action> = [:rest, :drill, :walk(:east), :walk(:west)]
  while waiting.act(:rest) == :done {
    for first in actions {
      for second in actions {
        var state = App { trek: waiting }
        for action in [first, second] {
          turn = state.trek.turn
          state.act_by_hand(action)
          if state.trek.turn > turn { check_advice(state) }
        }
      }
    }
  }
}

fn check_advice(state: App) {
  var trek = copy state.trek
  if trek.charge > 30 {
    expect not state.message.text().contains("running low")
  } else if not trek.sees(:sun) {
    expect state.message.text().contains("running low")
  }

  if state.message.text().contains("Press d") { expect trek.act(:drill) == :done }
}
