fn harvests(weeks_and_kg: [(Int, Int)]) -> List<Bunch> {
  weeks_and_kg.map(((week, kg)) => Bunch { stem: 0, week, kg })
}

expect loads([], [], 2).map(load => load.carried) == [0, 0]

test "what the bicycle can't take waits for the next week" {
  days = loads(harvests([(1, 40), (2, 12)]), [], 5)
  expect days.map(load => load.carried) == [0, 25, 25, 2, 0]
  expect totals(days) == Totals { weeks: 5, full: 2, carried: 52, brewed: 0 }
}

test "a load that's a kilo short isn't full" {
  expect totals(loads(harvests([(0, 49)]), [], 2)).full == 1
}

test "a glut is brewed after its third market day" {
  days = loads(harvests([(0, 45), (0, 45), (1, 10)]), [], 5)
  expect days.map(load => load.carried) == [25, 25, 25, 10, 0]
  expect days.map(load => load.brewed) == [0, 0, 15, 0, 0]
}

test "fruit that was cut before the first week isn't counted" {
  expect loads(harvests([(-1, 40)]), [], 1)[0].carried == 0
}

test "it matches a shed that tracks each kilo by itself" (cuts: List<u8>) {
  bunches = List
    .filled_by(cuts.size * 2, at => {
      Bunch { stem: at, week: at / 2, kg: 1 + (Int(cuts[at / 2]) + at) % 48 }
    })
    .filter(bunch => bunch.kg % 3 != 0)

  var kilos = List<Int>()
  for week, load in loads(bunches, [], cuts.size) {
    for bunch in bunches {
      if bunch.week == week { kilos.grow_by(bunch.kg, week) }
    }

    expect load.carried == min(kilos.size, 25)
    kilos.remove_range(0, load.carried)
    expect load.brewed == kilos.count(cut_in => cut_in == week - 2)
    kilos.retain(cut_in => cut_in != week - 2)
  }
}

test "green fruit keeps one more market day for every two full weeks early" {
  (weeks_late, last) = each((4, 2), (0, 2), (-1, 2), (-2, 3), (-3, 3), (-4, 4), (-5, 4), (-6, 5))
  days = loads(List.filled(4, Bunch { stem: 0, week: 0, kg: 50, weeks_late }), [], 7)
  expect days.find_where(load => load.brewed > 0) == last
  expect days[last].brewed == 200 - 25 * (last + 1) and days[last + 1].carried == 0
}

test "fruit that's cut later goes first, if its last day is sooner" {
  green = Bunch { stem: 0, week: 0, kg: 50, weeks_late: -6 }
  days =
    loads([green, Bunch { stem: 1, week: 1, kg: 40 }, Bunch { stem: 2, week: 1, kg: 40 }], [], 6)
  expect days.map(load => load.carried) == [25, 25, 25, 25, 25, 0]
  expect days.map(load => load.brewed) == [0, 0, 0, 5, 0, 0]
}

test "it matches a shed that writes its last day on each kilo" (
  cuts: List<(u8, u8, u8)>,
  slices: List<(u8, u8)>,
) {
  top_ups = slices.map(((week, kg)) => TopUp { stem: 0, week: week % 12, kg: 1 + kg % 10 })
  bunches = cuts.map(((week, kg, early)) => {
    Bunch { stem: 0, week: week % 12, kg: 1 + kg % 56, weeks_late: 4 - Int(early) % 11 }
  })

  var kilos = List<Int>()
  for week, load in loads(bunches, top_ups, 18) {
    for bunch in bunches {
      extra_days = [2, 4, 6].count(weeks => -bunch.weeks_late >= weeks)
      if bunch.week == week { kilos.grow_by(bunch.kg, week + 2 + extra_days) }
    }

    for top_up in top_ups {
      if top_up.week == week { kilos.grow_by(top_up.kg, week + 2) }
    }

    kilos.sort()
    expect load.carried == min(kilos.size, 25)
    kilos.remove_range(0, load.carried)
    expect load.brewed == kilos.count(last => last == week)
    kilos.retain(last => last != week)
    expect load.shed.kg() == kilos.size
  }
}

test "a top-up's hands fill a load, and aren't counted as a bunch that's cut" {
  days = loads(harvests([(0, 45)]), [TopUp { stem: 1, week: 1, kg: 5 }], 3)
  expect days.map(it => (it.cut, it.topped_up, it.carried)) == [(45, 0, 25), (0, 5, 25), (0, 0, 0)]
}

test "a top-up's hands keep three market days" {
  days = loads(harvests([(0, 36), (0, 36)]), [TopUp { stem: 1, week: 0, kg: 10 }], 4)
  expect days.map(load => (load.carried, load.brewed)) == [(25, 0), (25, 0), (25, 7), (0, 0)]
}
