// A game is saved as its seed and its moves. Playing them again through the rules gives the garden
// back, so no saved text can make one that breaks them.
import json { Json }
import ./garden { Garden }
import ./opening
import ./tending { Move }

pub data Diary { seed: Int, moves: List<Move> = [] }
pub Diary is Json

// A move that isn't allowed, as in a diary that was edited by hand, is passed over.
pub fn Diary.replay(self) -> Garden {
  var garden = opening.open(@seed)
  for move in @moves { _ = tending.play(edit garden, move) }
  garden
}
