fn harvests(weeks_and_kg: [(Int, Int)]) -> List<Bunch> {
  weeks_and_kg.map(((week, kg)) => Bunch { stem: 0, week, kg })
}

expect loads([], 2).map(load => load.carried) == [0, 0]

test "what the bicycle can't take waits for the next week" {
  days = loads(harvests([(1, 40), (2, 12)]), 5)
  expect days.map(load => load.carried) == [0, 25, 25, 2, 0]
  expect totals(days) == Totals { weeks: 5, full: 2, carried: 52, brewed: 0 }
}

test "a load that's a kilo short isn't full" {
  expect totals(loads(harvests([(0, 49)]), 2)).full == 1
}

test "a glut is brewed after its third market day" {
  days = loads(harvests([(0, 45), (0, 45), (1, 10)]), 5)
  expect days.map(load => load.carried) == [25, 25, 25, 10, 0]
  expect days.map(load => load.brewed) == [0, 0, 15, 0, 0]
}

test "fruit that was cut before the first week isn't counted" {
  expect loads(harvests([(-1, 40)]), 1)[0].carried == 0
}

test "it matches a shed that tracks each kilo by itself" (cuts: List<u8>) {
  bunches = List
    .filled_by(cuts.size * 2, at => {
      Bunch { stem: at, week: at / 2, kg: 1 + (Int(cuts[at / 2]) + at) % 48 }
    })
    .filter(bunch => bunch.kg % 3 != 0)

  var kilos = List<Int>()
  for week, load in loads(bunches, cuts.size) {
    for bunch in bunches {
      if bunch.week == week { kilos.grow_by(bunch.kg, week) }
    }

    expect load.carried == min(kilos.size, 25)
    kilos.remove_range(0, load.carried)
    expect load.brewed == kilos.count(cut_in => cut_in == week - 2)
    kilos.retain(cut_in => cut_in != week - 2)
  }
}
