import ./plot { Spot }

test "cousins get different tags, and a move changes none" {
  here = Spot { x: 500, y: 500 }
  var family = Family()
  family.plant_founder(0, here, 0)
  family.plant_founder(1, here, 0)
  for parent in [0, 0, 1, 2, 3] { family.sprout(parent, here, 20) }
  family.transplant(5, 2, here)
  family.sprout(5, here, 40)
  expect of(family).map(tag => tag.text()) == ["1A", "1A", "2A", "2B", "2A", "3A", "3B", "4A"]
}
