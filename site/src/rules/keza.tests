import random
import ./clump { Clump, Step }
import ./deciding { waiting_clumps }
import ./helpers { after, at_flowering, far_off, middle }
import ./plot { Spot }
import ./tending { Move, play }

test "Keza picks the shoot on the best ground" {
  var garden = at_flowering()
  for neighbor in [1, 3] {
    spot = garden.stem(neighbor).spot
    away = Spot { x: 3 * spot.x - 2 * middle.x, y: 3 * spot.y - 2 * middle.y }
    garden.clumps.push(Clump { planted: Step { week: 0, spot: away } })
  }

  tend_like_keza(edit garden, 0)
  expect garden.family.living_in(0) == [0, 2]
}

test "Keza thins a thicket back to one line, and never lets it die" (neglect: u8) {
  var garden = after([], weeks: Int(neglect) % 100)
  expect play(edit garden, :ask_keza(0, true))
  for _ in 0..120 {
    expect play(edit garden, :wait)
    expect waiting_clumps(garden).is_empty() and garden.clumps[0].is_living()
  }

  expect garden.family.living_in(0).size <= 5
}

test "Keza spares each stem that was kept, and picks no heir beside one" {
  kept = each(1..=3)
  expect after([:keep(kept), :ask_keza(0, true)]).family.living_in(0) == [0, kept]
  expect after([:keep(1), :keep(3), :ask_keza(0, true)]).family.living_in(0) == [0, 1, 3]
}

test "a kept shoot is spared when its parent is passed over" {
  var garden = after([], weeks: 15)
  shoot = garden.family.stems.find_where(stem => stem.parent == 1) else panic("1 has a shoot")
  expect play(edit garden, :keep(shoot))
  expect play(edit garden, each(Move.choose(3), :ask_keza(0, true)))
  expect not garden.stem(1).is_living() and garden.stem(shoot).is_living()
}

test "Keza tends only the clumps that she's given, and only until they're taken back" {
  var garden = after([:transplant(1, far_off), :ask_keza(1, true)])
  while is_young(garden, 1) { expect play(edit garden, :wait) }
  expect garden.family.living_in(1).size == 2 and waiting_clumps(garden) == [0]
  expect garden.family.stems.all(stem => stem.clump == 1 or stem.fate is not :mulched(_))
  expect play(edit garden, :ask_keza(1, false))
  for _ in 0..32 { expect play(edit garden, :wait) }
  expect waiting_clumps(garden) == [0, 1]
}

// The words of the rule, on plain stems.
fn goes_on(garden: Garden, id: Int) -> Bool {
  stem = garden.stem(id)
  has_shoot = garden.family.living_in(stem.clump).any(other => garden.stem(other).parent == id)
  stem.is_living() and stem.age(garden.week) < 32 and (stem.shoot_count < 3 or has_shoot)
}

// Each week of a clump whose gardener keeps some stems, and strips some of their shoots.
fn meddled_weeks(seed: Int) -> List<Garden> {
  var garden = Garden(seed, 0, [middle]), rng = random.new(seed), weeks = List<Garden>()
  for _ in 0..100 {
    expect play(edit garden, :wait)
    for id in garden.family.living_in(0) {
      parent = garden.stem(id).parent else continue
      is_stripped = parent > 0 and random.stream(seed, parent).below(3) > 0
      if is_stripped and rng.below(2) == 0 {
        spot = Spot.nearest(rng.below(2200), rng.below(1300))
        _ = play(edit garden, if rng.below(4) == 0 { :transplant(id, spot) } else { :mulch(id) })
      } else if rng.below(50) == 0 {
        _ = play(edit garden, :keep(id))
      }
    }

    weeks.push(garden)
  }

  weeks
}

test "a clump that could go on outlives all its stems, whenever Keza is given it" (seed: Int) {
  set_time_limit(120s)
  for before in meddled_weeks(seed) {
    if candidates(before, 0).is_empty() { continue }
    if not before.family.living_in(0).any(id => goes_on(before, id)) { continue }
    var garden = copy before
    expect play(edit garden, :ask_keza(0, true))
    expect garden.family.living_in(0).any(id => goes_on(garden, id))
    for _ in 0..53 { expect play(edit garden, :wait) }
    expect garden.clumps[0].is_living()
  }
}

// The stems that Keza should leave standing in clump 0.
fn kezas_survivors(garden: Garden) -> List<Int> {
  (living, waiting) = (garden.family.living_in(0), candidates(garden, 0))
  settled = living.filter(id => not is_undecided(garden, id))
  any_can = (settled + waiting).any(id => goes_on(garden, id))
  counted = living.filter(id => if any_can { goes_on(garden, id) } else { is_young(garden, id) })
  kept = waiting
    .filter(id => counted.has(id) and not settled.any(other => counted.has(other)))
    .max_by(id => garden.ground(garden.stem(id).spot, 0).worth())
  passed_over = waiting.filter(id => id != kept)
  living.filter(id => {
    settled.has(id) or not passed_over.any(gone => id == gone or garden.stem(id).parent == gone)
  })
}

test "Keza counts only the stems that can carry on, unless there are none" (seed: Int) {
  set_time_limit(120s)
  for before in meddled_weeks(seed) {
    var garden = copy before
    tend_like_keza(edit garden, 0)
    expect garden.family.living_in(0) == kezas_survivors(before)
  }
}
