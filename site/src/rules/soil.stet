// The ground, as a grid of one-meter squares. Roots tire it, rest restores it, and clumps whose
// roots meet have to split what's there.
import random
import ./food { Food, milligrams_per_kg, min_food }
import ./plot { Spot }

const cell_size = 100
pub const columns = plot.width / cell_size
pub const rows = plot.depth / cell_size

// How far a clump's roots spread, in centimeters.
pub const root_reach = 220

pub const richest = 10_000
pub type Fertility = Int where 0 <= it <= richest

// Roots are densest under their clump, where their grip is this.
const full_grip = 100

// Each week, roots at full grip take one part in this many of a square's fertility.
const tiring_weeks = 45

// Each week, a square makes up one part in this many of what it has lost.
const resting_weeks = 60

// This is tuned so that a well-kept clump bears about a load and a half.
const leanness = 160

// A kilo of stem puts back less than it took out, so growing a shoot for mulch can't gain more than
// a few grams of rounding.
const fertility_per_mulch_kg = 250

pub data Cell { natural: Fertility, fertility: Fertility }
pub type Soil { pub readonly cells: List<Cell> }

// One clump's hold on one square.
data Root { cell: Int, grip: Int }

// Soil washes downhill, so the foot of the plot is richer. Two slow waves make it patchy.
pub fn Soil.new(seed: Int) -> Soil {
  var rng = random.new(seed)
  (across, down) = (rng.below(columns), rng.below(rows))
  Soil {
    cells: List.filled_by(columns * rows, cell => {
      (column, row) = (cell % columns, cell / columns)
      natural = 6400 + 100 * row + 200 * wave(column + across, 7) + 200 * wave(row + down, 5)
      Cell { natural, fertility: natural }
    }),
  }
}

// Rises from 0 to `height` and falls again, as `at` grows.
fn wave(at: Int, height: Int) -> Int { (at % (2 * height) - height).abs() }

fn cell_at(spot: Spot) -> Int { spot.y / cell_size * columns + spot.x / cell_size }

fn roots_from(center: Spot) -> List<Root> {
  var roots = List<Root>()
  for row in squares_near(center.y, rows) {
    for column in squares_near(center.x, columns) {
      middle = Spot { x: column * cell_size + cell_size / 2, y: row * cell_size + cell_size / 2 }
      grip = full_grip - full_grip * center.squared_distance(middle) / (root_reach * root_reach)
      if grip > 0 { roots.push(Root { cell: row * columns + column, grip }) }
    }
  }

  roots
}

fn squares_near(at: Int, count: Int) -> List<Int> {
  first = max(at - root_reach, 0) / cell_size
  List.filled_by(min((at + root_reach) / cell_size + 1, count) - first, step => first + step)
}

// All the roots on the hillside, as the sum of their grips on each square.
pub type RootMap { grips: List<Int> }

pub fn RootMap.new(centers: [Spot]) -> RootMap {
  var grips = List.filled(columns * rows, 0)
  for center in centers {
    for root in roots_from(center) { grips[root.cell] += root.grip }
  }

  RootMap { grips }
}

// What's left of a grip once the square has been split with the other roots in it.
fn RootMap.hold(self, root: Root) -> Int { root.grip * root.grip / @grips[root.cell] }

// A week's food for the clump at `center`, which has to be one of those in `map`. It doesn't
// depend on how many stems the clump has.
pub fn Soil.ration(self, center: Spot, map: RootMap, percent: Int) -> Food {
  drawn = roots_from(center).sum(root => @cells[root.cell].fertility * map.hold(root))
  max(drawn * percent / leanness, min_food)
}

// Plays a week of tiring and resting.
pub fn Soil.weather(edit self, map: RootMap) {
  for at, edit cell in @cells {
    taken = cell.fertility * min(map.grips[at], full_grip) / (full_grip * tiring_weeks)
    cell.fertility += (cell.natural - cell.fertility) / resting_weeks - taken
  }
}

pub fn Soil.add_mulch(edit self, spot: Spot, milligrams: Int) {
  edit cell = @cells[cell_at(spot)]
  cell.fertility =
    min(cell.fertility + milligrams * fertility_per_mulch_kg / milligrams_per_kg, richest)
}

// What a clump would find at a spot, in percentages: how rich the soil is in reach of its roots,
// and how much of that it would lose to its neighbors.
pub data Ground { richness: Int, crowding: Int }

pub fn Ground.worth(self) -> Int { @richness * (100 - @crowding) / 100 }

// Roots that would reach past the hedge find nothing there, so the plot's edges count as poorer.
pub fn Soil.ground(self, spot: Spot, neighbors: [Spot]) -> Ground {
  best = roots_from(Spot { x: 500, y: 500 }).sum(root => root.grip) * richest
  map = RootMap(neighbors + [spot])
  roots = roots_from(spot)
  alone = roots.sum(root => @cells[root.cell].fertility * root.grip)
  shared = roots.sum(root => @cells[root.cell].fertility * map.hold(root))
  Ground { richness: 100 * alone / best, crowding: 100 * (alone - shared) / max(alone, 1) }
}
