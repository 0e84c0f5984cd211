import ./fixtures { lander, plain_with_pit }

fn after(actions: [Action]) -> Expedition {
  var trek = Expedition.new(plain_with_pit())
  for action in actions { _ = trek.act(action) }
  trek
}

test "the pit drains her suit, the climb out costs more, and sunlight charges it again" {
  expect after([:walk(:east)]).charge == 96
  expect after([:walk(:east), :rest]).charge == 94
  expect after([:walk(:east), :rest, :walk(:west)]).charge == 87
  expect after([:walk(:east), :rest, :walk(:west), :rest]).charge == 92
}

test "she maps new ground as she walks" {
  far = Cell { x: 30, y: 1 }
  expect after([]).chart.at(far) is none and after([:walk(:north)]).chart.at(far) == 1000
}

test "she can't leave the survey area, and trying takes no time" {
  var trek = after(List.filled(20, Action.walk(:north)))
  expect trek.act(:walk(:north)) fails :at_edge
  expect trek.turn == 20 and trek.position == Cell { x: 30, y: 0 }
}

test "when her suit runs flat, she loses ten days and starts again from the lander" {
  var trek = after([Action.walk(:east)] + List.filled(47, Action.rest))
  expect trek.charge == 2 and trek.turn == 48
  expect trek.act(:rest) == :rescued
  expect trek.position == lander and trek.charge == 100 and trek.turn == 128 and trek.rescues == 1
}
