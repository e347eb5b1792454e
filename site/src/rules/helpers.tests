// What the tests of the moves share.
import ./deciding { waiting_clumps }
import ./garden { Garden }
import ./plot { Spot }
import ./tending { Move, play }

pub const middle = Spot { x: 1000, y: 600 }
pub const far_off = Spot { x: 400, y: 400 }

// One clump, whose founder has just flowered. Its shoots are stems 1, 2 and 3.
pub fn at_flowering() -> Garden {
  var garden = Garden(7, 0, [middle])
  while waiting_clumps(garden).is_empty() { garden.grow() }
  garden
}

pub fn after(moves: [Move], weeks: Int = 0) -> Garden {
  var garden = at_flowering()
  for move in moves + List.filled(weeks, Move.wait) { expect play(edit garden, move) }
  garden
}
