import ./market

fn full_loads(take garden: Garden) -> Int {
  while tending.play(edit garden, :wait) {}
  market.totals(market.loads(garden.family.bunches, calendar.last_week)).full
}

test "every hillside opens with eleven clumps that have begun to walk" (seed: Int) {
  garden = open(seed)
  expect garden.week == 0 and garden.living_clumps().size == 11
  expect garden.clumps.all(clump => clump.steps.size >= 2)

  // The stems with no parent are long gone, so every shoot that the player meets has one.
  expect garden.family.stems.all(stem => stem.parent is not none or not stem.is_living())
}

// This keeps the game's balance: care has to pay, and leave the player room to do better.
test "Keza fills about half of the loads, and neglect hardly any" {
  seed = each(1..=4)
  var helped = open(seed)
  for clump in helped.living_clumps() { expect tending.play(edit helped, :ask_keza(clump, true)) }
  expect 120 <= full_loads(helped) <= 170
  expect full_loads(open(seed)) < 40
}
