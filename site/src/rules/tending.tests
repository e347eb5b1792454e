import random
import ./deciding { new_choices, waiting_clumps }
import ./helpers { after, at_flowering, far_off, middle }

test "choosing a shoot mulches its undecided sisters, and spares one that was kept" {
  expect after([:choose(2)]).family.living_in(0) == [0, 2]
  expect after([:keep(1), :choose(2)]).family.living_in(0) == [0, 1, 2]
  expect waiting_clumps(after([:keep(1)])) == [0]
  expect waiting_clumps(after([:keep(1), :choose(1)])).is_empty()
}

test "a late choice also clears the shoots of the sisters that it passes over" {
  var garden = after([], weeks: 15)
  expect garden.stem(1).shoot_count > 0
  expect play(edit garden, :choose(3))
  expect waiting_clumps(garden).is_empty()
  expect garden.family.living_in(0).all(id => garden.stem(id).parent != 1)
}

test "the clump walks to the shoot that was chosen" {
  id = each(1..=3)
  garden = after([:choose(id)], weeks: 21)
  expect garden.clumps[0].steps.map(step => step.spot) == [at_flowering().stem(id).spot]
}

test "each shoot that's kept takes weight from the mother" {
  eaten = [
    [:mulch(1), :mulch(2), :mulch(3)],
    [:choose(3)],
    [:keep(2), :choose(3)],
    List<Move>(),
  ].map(moves => after(moves, weeks: 21).stem(0).eaten)
  expect eaten[0] > eaten[1] > eaten[2] > eaten[3]
}

test "mulch feeds the soil" {
  richness =
    [after([]), after([:mulch(1)])].map(it => it.soil.cells.sum(cell => Int(cell.fertility)))
  expect richness[0] < richness[1]
}

test "mulch is what the shoot ate, and lies where it stood" {
  garden = at_flowering()
  var soil = copy garden.soil
  soil.add_mulch(garden.stem(1).spot, garden.stem(1).eaten)
  expect soil != garden.soil and after([:mulch(1)]).soil == soil
  soil.add_mulch(garden.stem(2).spot, garden.stem(2).eaten)
  expect after([:choose(3)]).soil == soil
}

test "a shoot that's moved starts a clump of its own" {
  garden = after([:transplant(1, far_off)])
  expect garden.centers() == [middle, far_off] and garden.mother_of(1) == 1
  expect garden.stem(1).parent == 0 and garden.stem(1).due == garden.stem(1).sprouted + 58
  expect candidates(garden, 0) == [2, 3]
}

test "a new clump's roots start to spread in the week that it's planted" {
  garden = after([:wait, :transplant(1, far_off)])
  expect garden.clumps[1]
    == Clump { planted: Step { week: at_flowering().week + 1, spot: far_off } }
  expect garden.clumps[1].root_strength(garden.week) == 40
}

test "a new clump still names its parent after its first stem has gone" {
  garden = after([:transplant(1, far_off)], weeks: 70)
  expect not garden.stem(1).is_living() and garden.clumps[1].is_living()
  expect garden.parent_of_clump(1) == 0 and garden.parent_of_clump(0) is none
}

test "the spot that's offered for planting is free, and the best of those tried" {
  garden = after([:transplant(1, far_off)])
  best = best_free_spot(garden) else panic("most of the hillside is free")
  expect can_plant_at(garden, best)
  for (x, y) in [(100, 50), (1500, 250), (1500, 1050), (300, 1050), (1900, 650)] {
    expect garden.ground(Spot { x, y }, none).worth() <= garden.ground(best, none).worth()
  }
}

test "no spot is offered on a hillside that's full" {
  spots = List.filled_by(11 * 7, at => Spot { x: 100 + at % 11 * 200, y: 50 + at / 11 * 200 })
  expect best_free_spot(Garden(1, 0, spots)) is none
}

test "a move that makes no sense changes nothing" {
  before = after([:mulch(3), :transplant(2, far_off)])
  moves: List<Move> = [
    :mulch(0), :mulch(3), :keep(3), :choose(3), :keep(2), :keep(-1), :choose(99),
    :transplant(2, Spot { x: 1800, y: 400 }), :transplant(1, Spot { x: 599, y: 400 }),
    :ask_keza(2, true),
  ]
  for move in moves {
    var garden = copy before
    expect not play(edit garden, move) and garden == before
  }

  expect is_allowed(before, :transplant(1, Spot { x: 600, y: 400 }))
}

test "the ground of a clump that has died out can be planted again" {
  expect not is_allowed(after([:transplant(1, far_off)]), :transplant(2, far_off))
  garden = after([:transplant(1, far_off), :mulch(1), :transplant(2, far_off)])
  expect garden.living_clumps() == [0, 2] and garden.centers() == [middle, far_off]
}

test "a shoot that has grown up can't be moved" {
  weeks = 16 - at_flowering().stem(1).age(at_flowering().week)
  expect can_transplant(after([], weeks: weeks - 1), 1)
  garden = after([], weeks: weeks)
  expect not can_transplant(garden, 1) and can_transplant(garden, 3)
}

test "Keza picks the shoot on the best ground" {
  var garden = at_flowering()
  for neighbor in [1, 3] {
    spot = garden.stem(neighbor).spot
    away = Spot { x: 3 * spot.x - 2 * middle.x, y: 3 * spot.y - 2 * middle.y }
    garden.clumps.push(Clump { planted: Step { week: 0, spot: away } })
  }

  tend_like_keza(edit garden, 0)
  expect garden.family.living_in(0) == [0, 2]
}

test "Keza thins a thicket back to one line, and never lets it die" (neglect: u8) {
  var garden = after([], weeks: Int(neglect) % 100)
  expect play(edit garden, :ask_keza(0, true))
  for _ in 0..120 {
    expect play(edit garden, :wait)
    expect waiting_clumps(garden).is_empty() and garden.clumps[0].is_living()
  }

  expect garden.family.living_in(0).size <= 5
}

test "nothing can be done once the five years are up" {
  var garden = after([], weeks: 260 - at_flowering().week)
  expect not play(edit garden, :wait) and garden.week == 260
}

test "Keza spares each stem that was kept, and picks no heir beside one" {
  kept = each(1..=3)
  expect after([:keep(kept), :ask_keza(0, true)]).family.living_in(0) == [0, kept]
  expect after([:keep(1), :keep(3), :ask_keza(0, true)]).family.living_in(0) == [0, 1, 3]
}

test "a kept shoot is spared when its parent is passed over" {
  var garden = after([], weeks: 15)
  shoot = garden.family.stems.find_where(stem => stem.parent == 1) else panic("1 has a shoot")
  expect play(edit garden, :keep(shoot))
  expect play(edit garden, each(Move.choose(3), :ask_keza(0, true)))
  expect not garden.stem(1).is_living() and garden.stem(shoot).is_living()
}

test "Keza tends only the clumps that she's given, and only until they're taken back" {
  var garden = after([:transplant(1, far_off), :ask_keza(1, true)])
  while is_young(garden, 1) { expect play(edit garden, :wait) }
  expect garden.family.living_in(1).size == 2 and waiting_clumps(garden) == [0]
  expect garden.family.stems.all(stem => stem.clump == 1 or stem.fate is not :mulched(_))
  expect play(edit garden, :ask_keza(1, false))
  for _ in 0..32 { expect play(edit garden, :wait) }
  expect waiting_clumps(garden) == [0, 1]
}

// The words of the rule, on plain stems.
fn goes_on(garden: Garden, id: Int) -> Bool {
  stem = garden.stem(id)
  has_shoot = garden.family.living_in(stem.clump).any(other => garden.stem(other).parent == id)
  stem.is_living() and stem.age(garden.week) < 32 and (stem.shoot_count < 3 or has_shoot)
}

// Each week of a clump whose gardener keeps some stems, and strips some of their shoots.
fn meddled_weeks(seed: Int) -> List<Garden> {
  var garden = Garden(seed, 0, [middle]), rng = random.new(seed), weeks = List<Garden>()
  for _ in 0..100 {
    expect play(edit garden, :wait)
    for id in garden.family.living_in(0) {
      parent = garden.stem(id).parent else continue
      is_stripped = parent > 0 and random.stream(seed, parent).below(3) > 0
      if is_stripped and rng.below(2) == 0 {
        spot = Spot.nearest(rng.below(2200), rng.below(1300))
        _ = play(edit garden, if rng.below(4) == 0 { :transplant(id, spot) } else { :mulch(id) })
      } else if rng.below(50) == 0 {
        _ = play(edit garden, :keep(id))
      }
    }

    weeks.push(garden)
  }

  weeks
}

test "a clump that could go on outlives all its stems, whenever Keza is given it" (seed: Int) {
  set_time_limit(120s)
  for before in meddled_weeks(seed) {
    if candidates(before, 0).is_empty() { continue }
    if not before.family.living_in(0).any(id => goes_on(before, id)) { continue }
    var garden = copy before
    expect play(edit garden, :ask_keza(0, true))
    expect garden.family.living_in(0).any(id => goes_on(garden, id))
    for _ in 0..53 { expect play(edit garden, :wait) }
    expect garden.clumps[0].is_living()
  }
}

// The stems that Keza should leave standing in clump 0.
fn kezas_survivors(garden: Garden) -> List<Int> {
  (living, waiting) = (garden.family.living_in(0), candidates(garden, 0))
  settled = living.filter(id => not is_undecided(garden, id))
  any_can = (settled + waiting).any(id => goes_on(garden, id))
  counted = living.filter(id => if any_can { goes_on(garden, id) } else { is_young(garden, id) })
  kept = waiting
    .filter(id => counted.has(id) and not settled.any(other => counted.has(other)))
    .max_by(id => garden.ground(garden.stem(id).spot, 0).worth())
  passed_over = waiting.filter(id => id != kept)
  living.filter(id => {
    settled.has(id) or not passed_over.any(gone => id == gone or garden.stem(id).parent == gone)
  })
}

test "Keza counts only the stems that can carry on, unless there are none" (seed: Int) {
  set_time_limit(120s)
  for before in meddled_weeks(seed) {
    var garden = copy before
    tend_like_keza(edit garden, 0)
    expect garden.family.living_in(0) == kezas_survivors(before)
  }
}
