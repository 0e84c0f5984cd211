import ./fixtures { after, lander }

test "the pit drains her suit, the climb out costs more, and sunlight charges it again" {
  expect after([:walk(:east)]).charge == 96
  expect after([:walk(:east), :rest]).charge == 94
  expect after([:walk(:east), :rest, :walk(:west)]).charge == 87
  expect after([:walk(:east), :rest, :walk(:west), :rest]).charge == 92
}

test "she maps new ground as she walks" {
  far = Cell { x: 30, y: 1 }
  expect after([]).chart.at(far) is none and after([:walk(:north)]).chart.at(far) == 1000
}

test "she can't leave the survey area, and trying takes no time" {
  var trek = after(List.filled(20, Action.walk(:north)))
  expect trek.act(:walk(:north)) fails :at_edge
  expect trek.turn == 20 and trek.position == Cell { x: 30, y: 0 }
}

test "when her suit runs flat, she loses ten days and starts again from the lander" {
  var trek = after([Action.walk(:east)] + List.filled(47, Action.rest))
  expect trek.charge == 2 and trek.turn == 48
  expect trek.act(:rest) == :rescued
  expect trek.position == lander and trek.charge == 100 and trek.turn == 128 and trek.rescues == 1
}

test "a sample is drilled only at its site, and only once" {
  var trek = after([])
  expect trek.act(:drill) fails :no_site
  trek = after([:walk(:east), :drill])
  expect trek.samples == [:logged, :in_ground] and trek.charge == 72
  expect trek.act(:drill) fails :already_drilled
}

test "a transmission needs Earth in view, and banks each sample once" {
  var trek = after([:walk(:east), :drill])
  expect trek.bank() fails :no_contact
  _ = trek.act(:walk(:west))
  expect trek.bank() == 1 and trek.samples == [:banked, :in_ground]
  expect trek.bank() == 0 and not trek.is_complete()

  _ = trek.act(:walk(:west))
  _ = trek.act(:drill)
  expect trek.bank() == 1 and trek.is_complete()
  expect trek.act(:drill) fails :already_drilled
}

test "a rescue spoils the logged samples, and keeps the banked ones" {
  var trek = after([:walk(:west), :drill])
  _ = trek.bank()
  for action in [Action.walk(:east), :walk(:east), :drill] { _ = trek.act(action) }
  expect trek.samples == [:logged, :banked]
  while trek.act(:rest) == :done {}
  expect trek.samples == [:in_ground, :banked]
}

test "going back restores her cell, the clock, her charge and her samples, but not her map" {
  var trek = after([:walk(:east)])
  before = copy trek
  _ = trek.act(each(Action.walk(:north), :rest, :drill))
  mapped = copy trek.chart
  trek.go_back(before.standing())
  expect trek == Expedition { ..before, chart: mapped }
}

test "she can't go back past the banking of a sample, whenever it was drilled" {
  (first, last) = each((Action.drill, Action.rest), (:rest, :drill))
  var trek = after([:walk(:west), first])
  earlier = trek.standing()
  _ = trek.act(last)
  expect trek.bank() == 1
  sent = copy trek
  expect trek.go_back(earlier) fails :banked_since
  expect trek == sent
}

type Move = act(Action) | bank | wait_for_rescue

test "what's banked matches a logbook kept by hand" (moves: List<Move>) {
  var trek = after([]), carried = List<Cell>(), received = List<Cell>()
  for move in moves.first_items(40) {
    match move {
      :act(action) => {
        outcome = trek.act(action) catch _ { continue }
        if outcome == :rescued {
          carried.clear()
        } else if action == :drill {
          carried.push(trek.position)
        }
      }
      :bank => if trek.position != (Cell { x: 31, y: 20 }) {
        expect trek.bank() == carried.size
        received.append(replace(edit carried, []))
      } else {
        expect trek.bank() fails :no_contact
      }
      :wait_for_rescue => while not trek.sees(:sun) {
        if trek.act(:rest) == :rescued { carried.clear() }
      }
    }

    for i, site in trek.world.sites {
      expect received.count(cell => cell == site.cell)
        == if trek.samples[i] == :banked { 1 } else { 0 }
    }
  }
}
