import random
import ./clump { Clump, Step }
import ./opening
import ./plot { Spot }
import ./topping_up

fn with_kezas_help(take garden: Garden, weeks: Int) -> Garden {
  for clump in garden.living_clumps() { _ = tending.play(edit garden, :ask_keza(clump, true)) }
  for _ in 0..weeks { _ = tending.play(edit garden, :wait) }
  garden
}

fn first_choice(garden: Garden) -> List<Int> {
  deciding.candidates(garden, deciding.waiting_clumps(garden)[0])
}

test "the forecast has a bunch for each settled stem, and none for an undecided one" {
  garden = opening.open(1)
  forecast = of(garden)
  for id, stem in garden.family.stems {
    is_settled = stem.is_living() and not deciding.is_undecided(garden, id)
    expect (forecast.kg_of(id) is not none) == is_settled
  }
}

test "it comes true to the kilo, if Keza makes the choices" {
  garden = opening.open(each(1..=3))
  later = with_kezas_help(garden, horizon)
  forecast = of(garden)
  expect forecast.bunches.all(bunch => later.family.bunches.has(bunch))

  // No undecided shoot is due this soon.
  expect forecast.loads[..28] == market.loads(later.family.bunches, [], 28)
}

test "in mid-game, it counts what's in the shed, and no bunch twice" {
  var garden = with_kezas_help(opening.open(1), 0)
  later = with_kezas_help(garden, 60)
  for week in 0..30 {
    expect of(garden).loads[..week + 28] == market.loads(later.family.bunches, [], week + 28)
    expect tending.play(edit garden, :wait)
  }
}

test "a prospect's gain is what the whole calendar gains, at any time" {
  var garden = opening.open(1), tried = 0
  for _ in 0..30 {
    for clump in deciding.waiting_clumps(garden) {
      shoot = deciding.candidates(garden, clump)[0]
      found = prospect(garden, shoot, of(garden))
      before = market.totals(of(garden).loads)
      expect tending.play(edit garden, :choose(shoot))
      gain = market.totals(of(garden).loads).full - before.full

      // The very first shoot bears 20 kg, and thins its mother's bunch from 26 kg to 21.
      expect found.more_full_loads == gain
      expect if tried == 0 { gain == -1 } else { 0 <= gain <= 3 }
      tried += 1
    }

    expect tending.play(edit garden, :wait)
  }

  expect tried >= 8
}

test "a shoot's prospect comes true once it's chosen" {
  var garden = opening.open(1)
  shoot = first_choice(garden)[each(0..3)]
  kg = prospect(garden, shoot, of(garden)).kg
  expect tending.play(edit garden, :choose(shoot))
  bunch = Bunch { stem: shoot, week: garden.stem(shoot).due, kg }
  expect with_kezas_help(garden, horizon).family.bunches.has(bunch)
}

test "a bunch from a clump with no neighbors fills two loads, and none of it is brewed" {
  var garden = Garden(7, 0, [Spot { x: 1000, y: 600 }])
  while deciding.waiting_clumps(garden).is_empty() { garden.grow() }
  found = prospect(garden, 3, of(garden))
  expect 50 <= found.kg <= 56 and found.more_full_loads == 2 and found.more_brewed == 0
}

test "it reaches a shoot that's moved in the week that it sprouts" {
  var garden = Garden(7, 0, [Spot { x: 1000, y: 600 }])
  while garden.family.stems.size == 1 { garden.grow() }
  expect tending.play(edit garden, :transplant(1, Spot { x: 400, y: 400 }))
  expect of(garden).kg_of(1) is not none

  // Its bunch is the last, and is sold before the forecast ends.
  expect of(garden).loads.size == garden.stem(1).due + 3
}

test "no load is forecast past the end of the game" {
  expect of(with_kezas_help(opening.open(1), 250)).loads.size == 260
}

test "a bunch that lands in a glut fills nothing, and goes to beer" {
  var garden = Garden(7, 0, [Spot { x: 1000, y: 600 }])
  while deciding.waiting_clumps(garden).is_empty() { garden.grow() }

  // Four more clumps are given a stout stem each, due in the same week as the shoot.
  sprouted = garden.stem(3).sprouted
  for clump in 1..=4 {
    garden.family.sprout(0, Spot { x: 1000, y: 600 }, sprouted - moving_setback)
    spot = Spot { x: 400 * clump, y: 1100 }
    garden.family.transplant(garden.family.stems.size - 1, clump, spot)
    garden.clumps.push(Clump { planted: Step { week: garden.week, spot } })
  }

  found = prospect(garden, 3, of(garden))
  expect found.more_full_loads == 0 and found.more_brewed == found.kg
}

test "a prospect is the change that choosing it makes to the forecast" (seed: u8, weeks: u8) {
  set_time_limit(120s)
  var garden = opening.open(seed), rng = random.new(seed)
  for _ in 0..Int(weeks) { expect tending.play(edit garden, :wait) }

  // Each shoot is kept after its turn, so the later ones are rivals of an heir.
  for shoot in garden.family.living_in(rng.below(11)) {
    if not deciding.is_undecided(garden, shoot) { continue }
    var chosen = copy garden
    expect tending.play(edit chosen, :choose(shoot))
    (before, after) = (market.totals(of(garden).loads), market.totals(of(chosen).loads))
    found = prospect(garden, shoot, of(garden))
    expect found.more_full_loads == after.full - before.full
    expect found.more_carried == after.carried - before.carried
    expect found.more_brewed == after.brewed - before.brewed
    expect tending.play(edit garden, :keep(shoot))
  }
}

test "it follows Keza when she keeps a sister of an heir that has no shoots left" {
  var garden = opening.open(2)
  heir = deciding.candidates(garden, 2)[0]
  for move in [tending.Move.keep(heir)] + List.filled(16, tending.Move.wait) {
    expect tending.play(edit garden, move)
  }

  for id in garden.family.living_in(2) {
    if garden.stem(id).parent == heir { expect tending.play(edit garden, :mulch(id)) }
  }

  later = with_kezas_help(garden, horizon)
  expect later.clumps[2].is_living()
  expect of(garden).bunches.all(bunch => later.family.bunches.has(bunch))
}

test "a week's list has each cut that could be changed to it, best first" (seed: u8, weeks: u8) {
  set_time_limit(120s)
  var garden = opening.open(seed), rng = random.new(seed)
  for _ in 0..Int(weeks) % 60 {
    id = rng.below(garden.family.stems.size)
    _ = tending.play(edit garden, :set_cut(id, garden.stem(id).due + rng.between(-6, 4)))
    expect tending.play(edit garden, :wait)
  }

  (week, before) = (garden.week + rng.below(26), of(garden))
  var expected = List<(Int, Int, Int)>()
  for id in garden.stem_ids() {
    var changed = copy garden
    if not tending.play(edit changed, :set_cut(id, week)) { continue }
    after = of(changed)
    gain = market.totals(after.loads).full - market.totals(before.loads).full
    expected.push((-gain, -(after.kg_of(id) else panic("it has flowered")), id))
  }

  expect cuts_for(garden, week, before).map(it => (-it.more_full_loads, -it.kg, it.stem))
    == expected.sorted()
}

test "a cut's prospect comes true to the kilo, with Keza in charge of the clump" {
  var garden = with_kezas_help(opening.open(2), 0)
  (stem, weeks_late) = (garden.mother_of(0) else 0, each(-6, -1, 1, 4))
  week = garden.stem(stem).due + weeks_late
  found = cut_prospect(garden, stem, week, of(garden))
  expect tending.play(edit garden, :set_cut(stem, week))
  later = with_kezas_help(garden, horizon).family.bunches
  expect later.filter(it => it.stem == stem) == [Bunch { stem, week, kg: found.kg, weeks_late }]
  expect found.forecast.bunches.all(bunch => later.has(bunch))
  expect found.forecast.loads[..28] == market.loads(later, [], 28)
}

test "a top-up's prospect comes true to the kilo, with Keza in charge" {
  set_time_limit(120s)
  var garden = with_kezas_help(opening.open(each(1..=3)), 0), tried = 0
  for week in 0..52 {
    for found in offered_top_ups(garden, of(garden)) {
      var topped = copy garden
      expect tending.play(edit topped, :top_up(found.stem))
      (before, after) = (with_kezas_help(garden, 28).family, with_kezas_help(topped, 28).family)
      loads = [before, after].map(it => market.loads(it.bunches, it.top_ups, week + 28))
      expect found.forecast.loads[..week + 28] == loads[1]
      expect found.more_full_loads == market.totals(loads[1]).full - market.totals(loads[0]).full
      expect after.bunches.filter(it => it.stem == found.stem).map(it => Int(it.kg)) == [found.kg]
      tried += 1
    }

    expect tending.play(edit garden, :wait)
  }

  expect tried >= 3
}

test "a top-up gains this week's load, even if the forecast had it full" {
  var garden = opening.open(1)
  for move in List.filled(19, tending.Move.wait) + [:set_cut(120, 19)] {
    expect tending.play(edit garden, move)
  }

  current = of(garden)
  expect current.loads[19].is_full() and topping_up.missing_kg(garden) == 1
  found = offered_top_ups(garden, current)[0]
  expect market.totals(found.forecast.loads).full == market.totals(current.loads).full
  expect found.more_full_loads == 1
}
