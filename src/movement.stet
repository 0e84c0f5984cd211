// What one turn does to the surveyor's position and charge.
import ./sky { Body, Turn }
import ./suit { Charge, Effort }
import ./terrain { Cell, Heading, Terrain }

// Each of these takes one turn.
pub type Action = walk(Heading) | rest | drill

// Where an action would leave her, and with how much charge.
pub data Prospect { position: Cell, charge: Charge }

// The action begins at `turn`. Returns none if she would leave the survey area.
pub fn prospect(
  ground: Terrain,
  from: Cell,
  charge: Charge,
  turn: Turn,
  action: Action,
) -> Prospect? {
  claim result?.position == destination(from, action)
  claim if result is some(next) {
    next.charge == max(min(charge + charge_gain(ground, from, turn, action), 100), 0)
  }

  (position, effort): (Cell, Effort) = match action {
    :rest => (from, 0)
    :drill => (from, suit.drilling_effort)
    :walk(heading) => {
      next = try from.neighbor(heading)
      (next, suit.walking_effort(ground.at(from), ground.at(next)))
    }
  }

  is_sunlit = Body.sun.is_in_view(ground, position, turn + 1)
  Prospect { position, charge: suit.after_turn(charge, effort, is_sunlit) }
}

// The next two say what an action does in the numbers of README.md. They share no constant or table
// with the code, so that a slip in one of those breaks a claim.

// This is none if she would leave the survey area.
pub spec fn destination(from: Cell, action: Action) -> Cell? {
  match action {
    :walk(:north) => if from.y > 0 { Cell { x: from.x, y: from.y - 1 } } else { none }
    :walk(:east) => if from.x < 59 { Cell { x: from.x + 1, y: from.y } } else { none }
    :walk(:south) => if from.y < 39 { Cell { x: from.x, y: from.y + 1 } } else { none }
    :walk(:west) => if from.x > 0 { Cell { x: from.x - 1, y: from.y } } else { none }
    :rest | :drill => from
  }
}

// What an action that begins at `turn` adds to her charge. The light that counts is where it ends.
pub spec fn charge_gain(ground: Terrain, from: Cell, turn: Int, action: Action) -> Int {
  to = destination(from, action) else from
  work = match action {
    :walk(_) => 2 + max(ground.at(to) - ground.at(from), 0) / 50
    :rest => 0
    :drill => 22
  }

  (if Body.sun.is_in_view(ground, to, (turn + 1).floor_mod(240)) { 5 } else { -2 }) - work
}
