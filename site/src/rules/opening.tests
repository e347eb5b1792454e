test "every hillside opens with eleven clumps that have begun to walk" (seed: Int) {
  garden = open(seed)
  expect garden.week == 0 and garden.living_clumps().size == 11
  expect garden.clumps.all(clump => clump.steps.size >= 2)

  // The stems with no parent are long gone, so every shoot that the player meets has one.
  expect garden.family.stems.all(stem => stem.parent is not none or not stem.is_living())
}

// This keeps the game's balance: care has to pay, and leave the player room to do better.
test "Keza fills about half of the loads, and neglect hardly any" {
  seed = each(1..=4)
  expect 120 <= market.totals(kezas_loads(seed)).full <= 170

  var neglected = open(seed)
  while tending.play(edit neglected, :wait) {}
  expect market.totals(market.loads(neglected.family.bunches, [], 260)).full < 40
}
