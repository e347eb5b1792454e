import random
import ./deciding
import ./forecast
import ./market
import ./plot { Spot }
import ./tags

test "a diary reads back, and replays to the same garden" {
  var garden = opening.open(5), diary = Diary { seed: 5 }
  for week in 0..80 {
    var moves: List<Move> = [:wait]
    for clump in deciding.waiting_clumps(garden) {
      shoots = deciding.candidates(garden, clump)
      moves += [:transplant(shoots[0], Spot { x: 1900, y: 100 + 10 * week }), :choose(shoots[1])]
    }

    for move in moves {
      if tending.play(edit garden, move) { diary.moves.push(move) }
    }
  }

  expect garden.clumps.size > 11
  expect json.try_decode<Diary>(json.encode(diary))?.replay() == garden
}

test "any diary at all replays to a garden whose clumps stand on their mothers" (diary: Diary) {
  garden = diary.replay()
  for id, clump in garden.clumps {
    mother = garden.mother_of(id)
    expect clump.is_living() == (mother is not none)
    if mother is some(stem) { expect clump.center() == garden.stem(stem).spot }
  }
}

// A generated diary seldom names a living stem, so this picks its moves from the garden.
fn careless_game(seed: Int, cuts: Bool = false) -> Playthrough {
  var game = Playthrough(Diary { seed }), rng = random.new(seed)
  while game.play(:wait) {
    for _ in 0..rng.below(4) {
      living = game.garden.stem_ids().filter(id => game.garden.stem(id).is_living())
      if living.is_empty() { break }
      id = living[rng.below(living.size)]

      // The page asks this of each undecided stem that it shows.
      if deciding.is_undecided(game.garden, id) and rng.below(20) == 0 {
        expect forecast.prospect(game.garden, id, forecast.of(game.garden)).kg > 0
      }

      if cuts {
        _ = game.play(:set_cut(id, game.garden.stem(id).due + rng.between(-7, 5)))
        _ = game.play(:top_up(id))
      }

      _ = game.play(match rng.below(5) {
        0 => :choose(id)
        1 => :keep(id)
        2 => :mulch(id)
        3 => :transplant(id, Spot.nearest(rng.below(2200), rng.below(1300)))
        else => :ask_keza(game.garden.stem(id).clump, rng.below(3) == 0)
      })
    }
  }

  game
}

// The claims say nothing of a call that panics, so this is what shows that the moves return.
test "five years of careless moves never panic, and replay from their save" (seed: Int) {
  set_time_limit(120s)
  game = careless_game(seed, cuts: seed % 3 != 0)
  expect game.garden.week == 260 and game.diary.moves.size > 300
  expect json.try_decode<Diary>(json.encode(game.diary))?.replay() == game.garden
  expect tags.of(game.garden.family).size == game.garden.family.stems.size
}

// A save names its stems by their ids. So a change of rule that alters these figures would also
// turn players' saved games into different ones.
test "a save with every kind of move still plays out as it did when it was made" {
  saved = `{"seed":2,"moves":[{"transplant":[146,{"x":1900,"y":1050}]},{"keep":148},"wait",`
    + `{"mulch":150},{"choose":149},{"ask_keza":[9,true]},{"ask_keza":[11,true]}]}`
  var game = Playthrough(json.decode<Diary>(saved))
  while game.play(:wait) {}
  family = game.garden.family
  expect family.stems.size == 678 and family.stems.sum(stem => stem.eaten) == 9_443_807_965
  expect market.totals(market.loads(family.bunches, [], 260))
    == market.Totals { weeks: 260, full: 50, carried: 2337, brewed: 0 }
}

// In these games Keza never has to pass over a stem that can't carry on.
test "careless games, with Keza in and out of them, still play out as they did" {
  set_time_limit(120s)
  (seed, checksum, full, carried, brewed) = each(
    (0, 56575, 100, 3460, 253),
    (1, 6211, 67, 2681, 92),
    (2, 7844, 86, 3204, 60),
    (3, 83696, 80, 3211, 102),
  )

  family = careless_game(seed).garden.family
  expect family.stems.sum(stem => stem.eaten) % 100_003 == checksum
  expect market.totals(market.loads(family.bunches, [], 260))
    == market.Totals { weeks: 260, full, carried, brewed }
}
