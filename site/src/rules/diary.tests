import ./plot { Spot }

test "a diary reads back, and replays to the same garden" {
  var garden = opening.open(5), diary = Diary { seed: 5 }
  for week in 0..80 {
    var moves: List<Move> = [:wait]
    for clump in tending.waiting_clumps(garden) {
      shoots = tending.candidates(garden, clump)
      moves += [:transplant(shoots[0], Spot { x: 1900, y: 100 + 10 * week }), :choose(shoots[1])]
    }

    for move in moves {
      if tending.play(edit garden, move) { diary.moves.push(move) }
    }
  }

  expect garden.clumps.size > 11
  expect json.try_decode<Diary>(json.encode(diary))?.replay() == garden
}

test "any diary at all replays to a garden whose clumps stand on their mothers" (diary: Diary) {
  garden = diary.replay()
  for id, clump in garden.clumps {
    mother = garden.mother_of(id)
    expect clump.is_living() == (mother is not none)
    if mother is some(stem) { expect clump.center() == garden.stem(stem).spot }
  }
}
