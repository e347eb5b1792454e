// How a clump divides a week's food among its stems. Food is counted in milligrams, which are
// fine enough that rounding never hides what a shoot costs.

pub const milligrams_per_kg = 1_000_000

// A clump has no room for more living stems than this.
pub const max_stems = 9

pub const min_appetite = 16
pub const max_appetite = 400

// Sun and rain give a clump this much, even on bare ground.
pub const min_food = 100_000

pub type Appetite = Int where min_appetite <= it <= max_appetite
pub type Food = Int where it >= min_food

// What one stem gets, when the appetites in its clump add up to `total`.
pub fn share(food: Food, appetite: Appetite, total: Int) -> Int {
  require total >= appetite
  claim result * total <= food * appetite < (result + 1) * total
  claim 0 <= result <= food

  food * appetite / total
}

// One more stem in a clump takes something from each of the others, however small it is.
pub proof fn an_extra_stem_costs(food: Food, appetite: Appetite, total: Int, extra: Appetite) {
  require appetite <= total <= (max_stems - 1) * max_appetite
  claim food * appetite / (total + extra) < food * appetite / total
}

// The shares come to the whole of the food, less under a milligram of rounding for each stem.
pub proof fn shares_add_up(food: Food, appetites: [Appetite]) {
  require appetites.size > 0

  spec total = appetites.sum(appetite => Int(appetite))
  claim food - appetites.size < appetites.sum(appetite => food * appetite / total) <= food
}
