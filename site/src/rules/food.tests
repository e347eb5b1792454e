expect share(1_000_000, 100, 100) == 1_000_000
expect share(1_000_000, 100, 400) == 250_000
expect share(1_000_000, 100, 300) == 333_333

test "the smallest shoot costs the smallest stem something, in the hungriest clump" {
  total = (max_stems - 2) * max_appetite + min_appetite
  expect share(min_food, min_appetite, total + min_appetite) < share(min_food, min_appetite, total)
}
