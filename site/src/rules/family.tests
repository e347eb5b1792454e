const here = Spot { x: 500, y: 500 }

// A stem that's due in week 12, with a shoot from week 0, and a stem in another clump.
fn two_clumps() -> Family {
  var family = Family()
  family.plant_founder(0, here, -40)
  family.plant_founder(1, Spot { x: 1500, y: 500 }, -20)
  family.sprout(0, Spot { x: 590, y: 500 }, 0)
  family
}

test "food goes to a clump's own stems, by appetite" {
  var family = two_clumps()

  // Both weigh nothing yet, but a fruiting stem is twice as hungry as a shoot.
  family.feed(0, 0, 3_000_000)
  expect family.stems.map(stem => stem.eaten) == [2_000_000, 0, 1_000_000]

  // Now their appetites are 4 * 10 and 2 * 9.
  family.feed(0, 1, 5_800_000)
  expect family.stems.map(stem => stem.eaten) == [6_000_000, 0, 2_800_000]
}

test "a shoot that's been mulched eats nothing, and never fruits" {
  var family = two_clumps()
  family.mulch(2, 0)
  family.feed(0, 0, 50_000_000)
  family.harvest(100)
  expect family.bunches.map(bunch => (bunch.stem, Int(bunch.kg))) == [(0, 36), (1, 1)]
}

test "a stem yields when it's due, and only once" {
  var family = two_clumps()
  family.harvest(11)
  expect family.bunches.is_empty()
  family.harvest(12)
  family.harvest(12)
  family.harvest(13)
  expect family.bunches == [Bunch { stem: 0, week: 12, kg: 1 }]
  expect family.living_in(0) == [2]
}

test "a shoot that's moved keeps its parent, and fruits six weeks later" {
  var family = two_clumps()
  family.transplant(2, 2, Spot { x: 1000, y: 1000 })
  expect family.stems[2].due == 58
  expect family.living_in(0) == [0] and family.living_in(2) == [2]
  family.sprout(2, Spot { x: 1090, y: 1000 }, 30)
  expect family.lineage(3) == [3, 2, 0]
  expect family.lineage(1) == [1]
}

test "a move, a keep and a sprouting leave what each stem has eaten" {
  var family = two_clumps()
  family.feed(0, 0, 3_000_000)
  family.keep(0)
  family.transplant(2, 2, Spot { x: 1000, y: 1000 })
  family.sprout(2, Spot { x: 1090, y: 1000 }, 30)
  expect family.stems.map(stem => stem.eaten) == [2_000_000, 0, 1_000_000, 0]
}

test "a clump has room for nine stems" {
  var family = two_clumps()
  for week in 1..=7 {
    expect family.has_room_in(0)
    family.sprout(0, here, week)
  }

  expect not family.has_room_in(0) and family.has_room_in(1)
}

test "top-ups come off a bunch after it's been weighed for its week" {
  var family = two_clumps()
  family.mulch(2, 0)
  family.feed(0, 0, 64_000_000)
  family.top_up(0, 6, 10)
  family.top_up(0, 7, 7)
  family.set_cut(0, 4)
  family.harvest(16)

  // The whole bunch is 50 kg, and 44 when it's four weeks late.
  expect family.bunches == [Bunch { stem: 0, week: 16, kg: 27, weeks_late: 4 }]
  expect family.top_ups.map(it => (it.stem, it.week, Int(it.kg))) == [(0, 6, 10), (0, 7, 7)]
}
