import ./fixtures { lander, plain_with_pit }
import ./route_search { RouteSearch }

const pit = Cell { x: 31, y: 20 }

fn into_the_pit() -> Route {
  Route {
    stops: [
      Stop { action: :rest, cell: lander, charge: 100 },
      Stop { action: :walk(:east), cell: pit, charge: 96 },
      Stop { action: :drill, cell: pit, charge: 72 },
      Stop { action: :walk(:west), cell: lander, charge: 65 },
    ],
    drilling_turn: 2,
  }
}

type Flaw = wrong_charge | wrong_heading | no_drilling | ends_out_of_contact | empty

test "a route passes only if the rules allow all of it" {
  ground = plain_with_pit().ground
  var tried = into_the_pit()
  expect tried.fetches(ground, lander, pit)
  expect not tried.fetches(ground, lander, lander) and not tried.fetches(ground, pit, pit)

  match each(Flaw.all) {
    :wrong_charge => tried.stops[3].charge = 66
    :wrong_heading => tried.stops[1].action = :walk(:north)
    :no_drilling => tried.drilling_turn = 1
    :ends_out_of_contact => tried.stops.truncate(3)
    :empty => tried.stops.clear()
  }

  expect not tried.fetches(ground, lander, pit)
}

test "the inspection's search finds a way into a pit, but none into a basin that's too wide to cross" {
  var ground = Terrain.level(2000)
  (floor, radius) = (Cell { x: 15, y: 20 }, each(0, 14))
  for cell in terrain.cells {
    if cell.distance(floor) <= F64(radius) { ground.set(cell, 0) }
  }

  var search = RouteSearch.new(ground, lander)
  match search.route_to(floor) {
    some(found) => expect radius == 0 and found.fetches(ground, lander, floor)
    none => expect radius == 14
  }
}
