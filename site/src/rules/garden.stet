// The whole hillside, and what a week does to it when nobody lifts a hoe.
import random
import ./calendar
import ./clump { Clump, Step }
import ./family { Family }
import ./food { Food }
import ./plot { Direction, Spot }
import ./soil { Ground, RootMap, Soil }
import ./stem { Stem, flowering_age, grown_age }

pub const shoots_per_stem = 3

// A clump's id is its position in `clumps`. `week` is the one that's about to be played.
pub data Garden { seed: Int, week: Int, soil: Soil, family: Family, clumps: List<Clump> }

// Starts a clump at each spot, from one grown stem.
pub fn Garden.new(seed: Int, week: Int, spots: [Spot]) -> Garden {
  var rng = random.new(seed), family = Family()
  for id, spot in spots {
    // allow(slow-guard): There are only a dozen founders to count.
    family.plant_founder(id, spot, week - rng.between(grown_age, flowering_age - 4))
  }

  clumps = spots.map(spot => Clump { planted: Step { week, spot } })
  Garden { seed, week, soil: Soil(seed), family, clumps }
}

pub fn Garden.stem(self, id: Int) -> read Stem { @family.stems[id] }

pub fn Garden.stem_ids(self) -> List<Int> { List.filled_by(@family.stems.size, id => Int(id)) }

pub fn Garden.clump_ids(self) -> List<Int> { List.filled_by(@clumps.size, id => Int(id)) }

pub fn Garden.living_clumps(self) -> List<Int> {
  claim every id in result { 0 <= id < @clumps.size and @clumps[id].ended is none }
  claim every id, clump in @clumps {
    if clump.ended is none { result.has(id) }
  }

  claim every later in 0..result.size {
    every earlier in 0..later { result[earlier] < result[later] }
  }

  @clump_ids().filter(id => @clumps[id].is_living())
}

pub fn Garden.mother_of(self, clump: Int) -> Int? {
  @family.stems.find_where(stem => stem.lives_in(clump))
}

// The stem whose shoot was moved to start a clump. The first clumps have none.
pub fn Garden.parent_of_clump(self, clump: Int) -> Int? {
  (try @family.stems.first_where(stem => stem.clump == clump)).parent
}

// The centers of the living clumps, but for one if it's given.
pub fn Garden.centers(self, without: Int? = none) -> List<Spot> {
  // A clump that has died out has no center, so it has no roots and takes up no room.
  claim every spot in result {
    any id, clump in @clumps {
      clump.ended is none and id != without and clump.center() == spot
    }
  }

  claim every id, clump in @clumps {
    if clump.ended is none and id != without { result.has(clump.center()) }
  }

  claim result.size
    == range_list(0, @clumps.size).count(id => @clumps[id].ended is none and id != without)

  @living_clumps().filter(id => id != without).map(id => @clumps[id].center())
}

// What a clump would find if it stood at `spot`. With no clump, it's what a new one would find.
pub fn Garden.ground(self, spot: Spot, clump: Int?) -> Ground {
  @soil.ground(spot, @centers(without: clump))
}

pub fn Garden.ration(self, clump: Int, roots: RootMap) -> Food {
  percent = calendar.season(@week).rain * @clumps[clump].root_strength(@week) / 100
  @soil.ration(@clumps[clump].center(), roots, percent)
}

pub fn Garden.grow(edit self) {
  roots = RootMap(@centers())
  for clump in @living_clumps() { @family.feed(clump, @week, @ration(clump, roots)) }
  @soil.weather(roots)
  @family.harvest(@week)
  @week += 1
  for id in 0..@family.stems.size {
    if @is_ready_to_sprout(id) { @family.sprout(id, @spot_for_shoot(id), @week) }
  }

  @follow_mothers()
}

// Moves each clump to its mother, and ends any that has none left.
pub fn Garden.follow_mothers(edit self) {
  for id in @living_clumps() {
    if @mother_of(id) is some(mother) {
      spot = @stem(mother).spot
      if spot != @clumps[id].center() { @clumps[id].steps.push(Step { week: @week, spot }) }
    } else {
      @clumps[id].ended = @week
    }
  }
}

// Chance depends only on the seed and on the stem itself, so what's done to one clump doesn't
// change the shoots of another, and neither does Undo.
fn Garden.luck(self, stem: Stem, draw: Int) -> Int {
  place = stem.spot.y * plot.width + stem.spot.x
  random.stream(@seed, (stem.sprouted * plot.width * plot.depth + place) * 16 + draw).below(1000)
}

// A stem's shoots come up about five weeks apart, between its growing up and its flowering.
fn Garden.is_ready_to_sprout(self, id: Int) -> Bool {
  stem = @stem(id)
  if not stem.is_living() or stem.shoot_count >= shoots_per_stem { return false }
  first_age = grown_age + 1 + 5 * stem.shoot_count + @luck(stem, stem.shoot_count) % 5
  first_age <= stem.age(@week) <= flowering_age and @family.has_room_in(stem.clump)
}

// Shoots come up on different sides of their parent, and turn aside from the hedge and other stems.
fn Garden.spot_for_shoot(self, parent: Int) -> Spot {
  stem = @stem(parent)
  first_side = @luck(stem, 8) % 8 + stem.shoot_count * (3 + 2 * (@luck(stem, 9) % 2))
  wobble = @luck(stem, 10 + stem.shoot_count)
  spots = List.filled_by(8, turn => Direction.all[(first_side + turn) % 8]).filter_map(way => {
    Spot.at(stem.spot.x + way.dx + wobble % 21 - 10, stem.spot.y + way.dy + wobble / 48 - 10)
  })

  spots.first_where(spot => @is_clear(spot)) else spots[0]
}

fn Garden.is_clear(self, spot: Spot) -> Bool {
  not @family.stems.any(stem => stem.is_living() and stem.spot.is_within(45, spot))
}
