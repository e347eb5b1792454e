import ./deciding { candidates }
import ./helpers { after, at_flowering, far_off, middle }
import ./tending { is_allowed }

test "a shoot that's moved starts a clump of its own" {
  garden = after([:transplant(1, far_off)])
  expect garden.centers() == [middle, far_off] and garden.mother_of(1) == 1
  expect garden.stem(1).parent == 0 and garden.stem(1).due == garden.stem(1).sprouted + 58
  expect candidates(garden, 0) == [2, 3]
}

test "a new clump's roots start to spread in the week that it's planted" {
  garden = after([:wait, :transplant(1, far_off)])
  expect garden.clumps[1]
    == Clump { planted: Step { week: at_flowering().week + 1, spot: far_off } }
  expect garden.clumps[1].root_strength(garden.week) == 40
}

test "a new clump still names its parent after its first stem has gone" {
  garden = after([:transplant(1, far_off)], weeks: 70)
  expect not garden.stem(1).is_living() and garden.clumps[1].is_living()
  expect garden.parent_of_clump(1) == 0 and garden.parent_of_clump(0) is none
}

test "the spot that's offered for planting is free, and the best of those tried" {
  garden = after([:transplant(1, far_off)])
  best = best_free_spot(garden) else panic("most of the hillside is free")
  expect can_plant_at(garden, best)
  for (x, y) in [(100, 50), (1500, 250), (1500, 1050), (300, 1050), (1900, 650)] {
    expect garden.ground(Spot { x, y }, none).worth() <= garden.ground(best, none).worth()
  }
}

test "no spot is offered on a hillside that's full" {
  spots = List.filled_by(11 * 7, at => Spot { x: 100 + at % 11 * 200, y: 50 + at / 11 * 200 })
  expect best_free_spot(Garden(1, 0, spots)) is none
}

test "the ground of a clump that has died out can be planted again" {
  expect not is_allowed(after([:transplant(1, far_off)]), :transplant(2, far_off))
  garden = after([:transplant(1, far_off), :mulch(1), :transplant(2, far_off)])
  expect garden.living_clumps() == [0, 2] and garden.centers() == [middle, far_off]
}

test "a shoot that has grown up can't be moved" {
  weeks = 16 - at_flowering().stem(1).age(at_flowering().week)
  expect can_transplant(after([], weeks: weeks - 1), 1)
  garden = after([], weeks: weeks)
  expect not can_transplant(garden, 1) and can_transplant(garden, 3)
}
