fn sprouted_in_week_10(kg: Int) -> Stem {
  spot = Spot { x: 500, y: 500 }
  Stem { parent: 0, clump: 0, spot, sprouted: 10, due: 62, eaten: kg * milligrams_per_kg }
}

test "a stem is a shoot for 16 weeks, and flowers at 32" {
  stem = sprouted_in_week_10(0)
  expect stem.stage(10) == :shoot and stem.stage(25) == :shoot
  expect stem.stage(26) == :growing and stem.stage(41) == :growing
  expect stem.stage(42) == :fruiting
}

test "appetite grows with size and with stage" {
  expect sprouted_in_week_10(0).appetite(10) == 16
  expect sprouted_in_week_10(12).appetite(10) == 40
  expect sprouted_in_week_10(12).appetite(30) == 60
  expect sprouted_in_week_10(12).appetite(50) == 80
  expect sprouted_in_week_10(500).appetite(50) == 400
}

test "the bunch is what's left after the trunk, within limits" {
  expect sprouted_in_week_10(50).bunch_kg() == 36
  expect sprouted_in_week_10(16).bunch_kg() == 4
  expect sprouted_in_week_10(2).bunch_kg() == 1
  expect sprouted_in_week_10(500).bunch_kg() == 56
}

test "a bunch loses 3% of its weight for each week early or late, down to a kilo" {
  (eaten, weeks_late, kg) =
    each((64, -6, 41), (64, -1, 48), (64, 2, 47), (64, 4, 44), (500, 1, 54), (2, -6, 1))
  expect Stem { ..sprouted_in_week_10(eaten), weeks_late }.bunch_kg() == kg
}

test "what a stem eats after its ripe week makes it hungrier, and adds nothing to its bunch" {
  stem = Stem { ..sprouted_in_week_10(70), eaten_late: 6 * milligrams_per_kg, weeks_late: 2 }
  expect stem.bunch_kg() == 47 and stem.appetite(64) == 4 * 78
}
