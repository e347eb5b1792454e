import random
import ./helpers { after, at_flowering }
import ./tending { play }

test "a stem offers its weeks from its flowering until its cut, but none that's been played" {
  ripe = at_flowering().stem(0).due
  expect cut_weeks(after([]), 0) == List.filled_by(11, at => ripe - 6 + at)
  expect cut_weeks(after([:set_cut(0, ripe + 4)], weeks: 23), 0) == [ripe + 3, ripe + 4]
  expect cut_weeks(after([], weeks: 21), 0).is_empty()
  for id in [-1, 1, 99] { expect cut_weeks(after([]), id).is_empty() }
}

test "a week that's out of reach, or that the stem already has, is refused" {
  ripe = at_flowering().stem(0).due
  before = after([:set_cut(0, ripe + 1)])
  for week in [ripe - 7, ripe + 1, ripe + 5, Int.max_value(), -Int.max_value()] {
    var garden = copy before
    expect not play(edit garden, :set_cut(0, week)) and garden == before
  }

  expect after([:set_cut(0, ripe + 1), :set_cut(0, ripe)]) == after([])
}

test "an early cut feeds the heir and walks the clump sooner, and a late one does the opposite" {
  ripe = at_flowering().stem(0).due
  gardens = [ripe - 6, ripe, ripe + 4].map(week => {
    after([:choose(2), :set_cut(0, ripe + 1), :set_cut(0, week)], weeks: 26)
  })

  expect gardens.map(it => it.clumps[0].steps[0].week) == [ripe - 5, ripe + 1, ripe + 5]
  expect gardens[0].stem(2).eaten > gardens[1].stem(2).eaten > gardens[2].stem(2).eaten
}

// The model notes what each stem has eaten as the weeks go by, and weighs by README.md's words.
test "each stem yields once, in the week last set for it, and weighs what it should" (seed: Int) {
  set_time_limit(120s)
  var garden = after([]), rng = random.new(seed)
  var set_for = Map<Int, Int>(), filled = Map<Int, Int>()
  for week in garden.week..110 {
    if rng.below(20) == 0 { expect play(edit garden, :ask_keza(0, rng.below(2) == 0)) }
    living = garden.family.living_in(0)
    for id in living {
      (ripe, wanted) = (garden.stem(id).due, garden.stem(id).due + rng.between(-8, 6))
      if rng.below(3) > 0 { continue }
      is_in_reach = week >= ripe - 20 and max(week, ripe - 6) <= wanted <= ripe + 4
      is_new = wanted != (set_for.get(id) else ripe)
      expect play(edit garden, :set_cut(id, wanted)) == (is_in_reach and is_new)
      if is_in_reach { set_for[id] = wanted }
    }

    before = copy garden
    expect play(edit garden, :wait)
    var expected = List<(Int, Int, Int)>()
    for id in living {
      ripe = before.stem(id).due
      expect garden.stem(id).eaten > before.stem(id).eaten
      if week <= ripe { filled[id] = garden.stem(id).eaten / 1_000_000 }
      if week != (set_for.get(id) else ripe) { continue }
      size = filled.get(id) else panic("it was fed before it was ripe")
      whole = max(size - 14, size / 4).clamp(1, 56)
      expected.push(
        (id, max((100 * whole - 3 * whole * (week - ripe).abs()) / 100, 1), week - ripe)
      )
    }

    cut = garden.family.bunches[before.family.bunches.size..]
    expect cut.map(it => (it.stem, Int(it.kg), Int(it.weeks_late))) == expected
    expect cut.all(it => it.week == week and not garden.stem(it.stem).is_living())
  }
}
