const here = Spot { x: 1000, y: 600 }

fn even_soil(fertility: Fertility) -> Soil {
  Soil { cells: List.filled(columns * rows, Cell { natural: fertility, fertility }) }
}

fn farmed(weeks: Int) -> Soil {
  var soil = even_soil(8000)
  for _ in 0..weeks { soil.weather(RootMap([here])) }
  soil
}

expect even_soil(8000).ground(here, []) == Ground { richness: 80, crowding: 0 }
expect Ground { richness: 80, crowding: 25 }.worth() == 60
expect even_soil(0).ration(here, RootMap([here]), 100) == min_food

test "every seed makes a hillside that's richer at its foot" (seed: Int) {
  cells = Soil(seed).cells
  top = cells[..3 * columns].sum(cell => Int(cell.natural))
  expect top < cells[cells.size - 3 * columns..].sum(cell => Int(cell.natural))
}

test "a nearer neighbor takes more, and a far one takes nothing" {
  crowding = [0, 150, 300, 450].map(gap => {
    even_soil(8000).ground(here, [Spot { x: 1000 + gap, y: 600 }]).crowding
  })

  expect crowding[0] == 50 and 50 > crowding[1] > crowding[2] > 0 and crowding[3] == 0
}

test "a neighbor cuts a clump's food, and rain adds to it" {
  soil = even_soil(8000)
  alone = soil.ration(here, RootMap([here]), 100)
  expect soil.ration(here, RootMap([here, Spot { x: 1200, y: 600 }]), 100) < alone
  expect soil.ration(here, RootMap([here]), 320) == 2 * soil.ration(here, RootMap([here]), 160)
}

test "roots tire the soil under them, so the next step is fresher" {
  soil = farmed(100)
  richness = [0, 90, 600].map(gap => soil.ground(Spot { x: 1000 + gap, y: 600 }, []).richness)
  expect richness[0] < richness[1] < richness[2] == 80
}

test "rested soil recovers" {
  var soil = farmed(100)
  expect soil.ground(here, []).richness < 50
  for _ in 0..300 { soil.weather(RootMap([])) }
  expect soil.ground(here, []).richness >= 78
}

// How much more a clump finds in five years of rain, if mulch is put down where it stands.
fn gain_from_mulch(take plain: Soil, spot: Spot, milligrams: Int) -> Int {
  var mulched = copy plain, gain = 0
  mulched.add_mulch(spot, milligrams)
  map = RootMap([spot])
  for _ in 0..260 {
    gain += mulched.ration(spot, map, 120) - plain.ration(spot, map, 120)
    plain.weather(map)
    mulched.weather(map)
  }

  gain
}

test "mulch gives back some of the food that grew it, and never all" (spot: Spot) {
  expect 0 < gain_from_mulch(even_soil(5000), spot, 10 * milligrams_per_kg) < 10 * milligrams_per_kg
}

test "that holds from a week-old shoot to a stout stem, on fresh soil or tired" {
  milligrams = 1000 * each(50, 250, 1000, 40_000)
  gain = gain_from_mulch(farmed(each(0, 30, 150)), Spot { x: 1050, y: 650 }, milligrams)
  expect 0 < gain < milligrams
}

// The grip on a square of roots that reach 2.2 m, worked out without the code's helpers.
fn plain_grip(center: Spot, cell: Int) -> Int {
  (dx, dy) = (cell % 22 * 100 + 50 - center.x, cell / 22 * 100 + 50 - center.y)
  max(100 - 100 * (dx * dx + dy * dy) / (220 * 220), 0)
}

test "food and tiring match a model that looks at every square" (
  seed: u8,
  spot: Spot,
  shifts: List<(i8, i8)>,
) {
  centers = [spot] + shifts.map(((x, y)) => Spot.nearest(spot.x + 3 * Int(x), spot.y + 3 * Int(y)))
  var soil = Soil(seed)
  for _ in 0..3 {
    var drawn = 0, next = List<Int>()
    for at, cell in soil.cells {
      (own, all) = (plain_grip(spot, at), centers.sum(center => plain_grip(center, at)))
      if own > 0 { drawn += cell.fertility * (own * own / all) }
      rested = (cell.natural - cell.fertility) / 60
      next.push(cell.fertility + rested - cell.fertility * min(all, 100) / 4500)
    }

    expect soil.ration(spot, RootMap(centers), 120) == max(drawn * 120 / 160, 100_000)
    soil.weather(RootMap(centers))
    expect soil.cells.map(cell => Int(cell.fertility)) == next
  }
}
