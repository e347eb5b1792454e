// A game is saved as its seed and its moves. Playing them again through the rules gives the garden
// back, so no saved text can make one that breaks them.
import json { Json }
import ./garden { Garden }
import ./opening
import ./tending { Move }

pub data Diary { seed: Int, moves: List<Move> = [] }
pub Diary is Json

// A move that isn't allowed, as in a diary that was edited by hand, is passed over.
pub fn Diary.replay(self) -> Garden {
  claim result == replayed(@seed, @moves)
  claim result.is_sound() and result.has_no_founders()

  var garden = opening.open(@seed)
  for done, move in @moves {
    invariant garden == replayed(@seed, @moves[..done])

    _ = tending.play(edit garden, move)
  }

  garden
}

// What `replay` gives, one move at a time. To a proof, the two functions below give none if they
// don't return.
spec fn replayed(seed: Int, moves: [Move]) -> Garden? {
  move = moves.last() else return opened(seed)
  played(try replayed(seed, moves[..moves.size - 1]), move)
}

fn opened(seed: Int) -> Garden? { opening.open(seed) }

fn played(take garden: Garden, move: Move) -> Garden? {
  _ = tending.play(edit garden, move)
  garden
}

// A game in progress. It keeps the garden, so that a move needn't replay the whole diary.
pub type Playthrough { pub readonly diary: Diary, pub readonly garden: Garden }
  claim @garden == replayed(@diary.seed, @diary.moves)
  claim @garden.is_sound() and @garden.has_no_founders()

pub fn Playthrough.new(take diary: Diary) -> Playthrough {
  claim result.diary == diary

  garden = diary.replay()
  Playthrough { diary, garden }
}

// Returns false, and changes nothing, if the move isn't allowed.
pub fn Playthrough.play(edit self, move: Move) -> Bool {
  claim result == tending.is_allowed(old @garden, move)
  claim @diary.seed == old @diary.seed
  claim if result { @diary.moves == old @diary.moves + [move] } else { identical(self, old self) }

  if not tending.play(edit @garden, move) { return false }
  @diary.moves.push(move)
  true
}

// So a reload, or another tab, gets just the garden that the player had.
pub proof fn a_save_brings_the_garden_back(game: Playthrough) {
  claim if game.diary.replay() returns garden { garden == game.garden }
  claim json.try_decode<Diary>(json.encode(game.diary)) == game.diary
}
