const middle = Spot { x: 1000, y: 600 }

fn left_alone(seed: Int, spots: [Spot], weeks: Int) -> Garden {
  var garden = Garden(seed, 0, spots)
  for _ in 0..weeks { garden.grow() }
  garden
}

test "a stem has three shoots by the time it flowers, each a stride away" (seed: Int) {
  var garden = Garden(seed, 0, [middle])
  while garden.stem(0).stage(garden.week) != :fruiting { garden.grow() }
  shoots = garden.family.stems[1..]
  expect shoots.size == 3 and shoots.all(shoot => shoot.parent == 0)
  expect shoots.all(shoot => shoot.stage(garden.week) == :shoot)
  expect shoots.all(shoot => 0.7 < middle.meters_to(shoot.spot) < 1.1)
  expect Set.of(shoots.map(shoot => middle.direction_to(shoot.spot))).size == 3
}

test "when the mother is harvested, the clump steps to its next stem" {
  var garden = Garden(1, 0, [middle])
  due = garden.stem(0).due
  while garden.week <= due {
    expect garden.clumps[0].center() == middle
    garden.grow()
  }

  expect garden.family.bunches.map(bunch => (bunch.stem, bunch.week)) == [(0, due)]
  expect garden.clumps[0].steps == [Step { week: due + 1, spot: garden.stem(1).spot }]
}

test "every bunch is cut a year after its stem sprouted" (seed: u8) {
  garden = left_alone(seed, [middle], 120)
  expect garden.family.bunches.size > 3
  expect garden.family.bunches.all(bunch => bunch.week == garden.stem(bunch.stem).sprouted + 52)
}

test "shoots come up at 17 to 21 weeks, then 22 to 26, then 27 to 31" (seed: u8) {
  var garden = Garden(seed, 0, [middle])
  garden.family.sprout(0, Spot { x: 1090, y: 600 }, 0)
  garden.family.transplant(1, 1, Spot { x: 1800, y: 600 })
  garden.clumps.push(Clump { planted: Step { week: 0, spot: garden.stem(1).spot } })
  for _ in 0..45 { garden.grow() }
  ages = garden.family.stems.filter(it => it.parent == 1).map(it => garden.stem(1).age(it.sprouted))
  expect ages.size == 3 and 17 <= ages[0] <= 21 and 22 <= ages[1] <= 26 and 27 <= ages[2] <= 31
}

test "a thicket fills its nine places, and a stem that flowered without room has no more shoots" {
  var garden = Garden(each(1..=5), 0, [middle]), most = 0
  for _ in 0..200 {
    garden.grow()
    most = max(most, garden.family.living_in(0).size)
  }

  expect most == 9
  expect garden.family.stems[1..].all(it => garden.stem(it.parent else 0).age(it.sprouted) <= 32)
}

test "a shoot turns aside from a stem that's in its way" (seed: u8) {
  var garden = Garden(seed, 0, [middle])
  first = garden.spot_for_shoot(0)
  garden.family.plant_founder(1, first, 0)
  expect not garden.spot_for_shoot(0).is_within(45, first)
}

test "shoots depend on the seed, and not on what's done to another clump" {
  far_off = Spot { x: 1900, y: 600 }
  var cleared = Garden(1, 0, [middle, far_off])
  cleared.family.mulch(1, 0)
  cleared.follow_mothers()
  for _ in 0..80 { cleared.grow() }
  shoots = [cleared, left_alone(1, [middle, far_off], 80)].map(garden => {
    garden.family.stems.filter(stem => stem.clump == 0).map(stem => (stem.spot, stem.sprouted))
  })

  expect shoots[0].size > 9 and shoots[0] == shoots[1]
  expect Garden { ..cleared, seed: 2 }.spot_for_shoot(0) != cleared.spot_for_shoot(0)
}

test "a clump in a corner still sprouts" (seed: u8) {
  expect left_alone(seed, [Spot { x: 50, y: 50 }], 20).stem(0).shoot_count == 3
}

test "each week, the stems eat their clump's ration between them" {
  var garden = Garden(3, 0, [middle, Spot { x: 1200, y: 600 }])
  for _ in 0..150 {
    ration = garden.ration(1, RootMap(garden.centers()))
    before = garden.family.stems.sum(stem => if stem.clump == 1 { stem.eaten } else { 0 })
    garden.grow()
    eaten = garden.family.stems.sum(stem => if stem.clump == 1 { stem.eaten } else { 0 }) - before
    expect ration - 9 < eaten <= ration
  }
}

// Two clumps whose roots meet, of which the second has just lost its only stem.
fn beside_a_dead_clump() -> Garden {
  var garden = Garden(1, 0, [middle, Spot { x: 1200, y: 600 }])
  garden.family.mulch(1, 0)
  garden.follow_mothers()
  garden
}

test "a clump that has died out takes no food and tires no soil" {
  var bereaved = beside_a_dead_clump(), alone = Garden(1, 0, [middle])
  for _ in 0..20 {
    bereaved.grow()
    alone.grow()
    expect bereaved.stem(0) == alone.stem(0) and bereaved.soil == alone.soil
  }
}

test "a clump is crowded by its living neighbors, and not by itself or the dead" {
  garden = beside_a_dead_clump()
  expect garden.centers() == [middle] and garden.centers(without: 0).is_empty()
  expect garden.ground(middle, 0).crowding == 0 and garden.ground(middle, none).crowding == 50
  expect Garden(1, 0, [middle, Spot { x: 1200, y: 600 }]).ground(middle, 0).crowding > 0
}

test "a clump's end is dated by the harvest of its last stem" {
  var garden = Garden(1, 0, [middle])
  while garden.stem(0).stage(garden.week) != :fruiting { garden.grow() }
  for id in 1..=3 { garden.family.mulch(id, garden.week) }
  for _ in 0..30 { garden.grow() }
  expect garden.clumps[0].ended == garden.stem(0).due + 1
}

test "a clump ends with its last stem" {
  var garden = Garden(1, 0, [middle])
  garden.family.mulch(0, 0)
  garden.follow_mothers()
  garden.grow()
  expect garden.clumps[0].ended == 0 and garden.living_clumps().is_empty()
}

// What a lone clump finds in a given week, and what its ground would give at `percent`.
fn found_and_expected(planted: Int, week: Int, percent: Int) -> (Food, Food) {
  garden = Garden { ..Garden(1, planted, [middle]), week }
  roots = RootMap([middle])
  (garden.ration(0, roots), garden.soil.ration(middle, roots, percent))
}

test "the rains feed a clump more, and the dry seasons less" {
  (week, percent) =
    each((8, 90), (9, 120), (21, 120), (22, 75), (36, 75), (37, 115), (49, 115), (50, 90))
  (found, expected) = found_and_expected(-100, week, percent)
  expect found == expected
}

test "a new clump finds two fifths of the food, and all of it after thirty weeks" {
  // Week 10 is in the long rains, which give 120%.
  (age, percent) = each((0, 48), (5, 60), (15, 84), (29, 117), (30, 120), (31, 120))
  (found, expected) = found_and_expected(10 - age, 10, percent)
  expect found == expected
}

test "a clump's stems eat the same between them, whether there's one or nine" {
  var lone = Garden(1, 0, [middle]), crowded = copy lone
  for _ in 0..each(1..=8) { crowded.family.sprout(0, middle, 0) }
  lone.grow()
  crowded.grow()
  expect 0 <= lone.stem(0).eaten - crowded.family.stems.sum(stem => stem.eaten) < 9
  expect crowded.stem(0).eaten < lone.stem(0).eaten
}
