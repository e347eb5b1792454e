// The whole hillside, and what a week does to it when nobody lifts a hoe.
import random
import ./calendar
import ./clump { Clump, Step }
import ./family {
  Family, appetites, changes_only, counts_late_food, harvest_of, has_only_eaten, keeps_history,
  meal,
}
import ./food { Food }
import ./plot { Direction, Spot }
import ./rulebook
import ./soil { Ground, RootMap, Soil }
import ./stem { Fate, Stem, flowering_age, grown_age, harvest_age }

pub const shoots_per_stem = 3

// A clump's id is its position in `clumps`. `week` is the one that's about to be played.
pub data Garden { seed: Int, week: Int, soil: Soil, family: Family, clumps: List<Clump> }

// What holds of a garden between any two moves.
pub spec fn Garden.is_sound(self) -> Bool { @has_sound_stems() and @stands_on_mothers() }

// Each living stem is in a living clump, so it's fed. Its cut hasn't been missed, and is in its
// ripe week unless it has flowered. It's ripe within a year, or six weeks more if it leads its
// clump, as a shoot does once it's been moved. Its bunch covers any top-ups, which it can only have
// given once it had flowered.
pub spec fn Garden.has_sound_stems(self) -> Bool {
  every id, stem in @family.stems {
    if stem.is_living() {
      @has_living(stem.clump)
        and @week <= stem.cut_week()
        and (stem.weeks_late == 0
          or (stem.flowering_week() <= @week and stem.cut_week() < rulebook.weeks_in_game))
        and (stem.taken_kg == 0
          or (stem.flowering_week() <= @week and stem.covers(stem.taken_kg, @week)))
        and stem.due <= @week + rulebook.ripe_age + rulebook.weeks_lost_by_moving
        and (stem.due <= @week + rulebook.ripe_age or @leads(id))
    }
  }
}

// Every stem that's alive came from another, as it does once the founders are gone.
pub spec fn Garden.has_no_founders(self) -> Bool {
  every stem in @family.stems { stem.parent is not none or not stem.is_living() }
}

// Each living clump has a living stem, and stands where the eldest of them does.
pub spec fn Garden.stands_on_mothers(self) -> Bool {
  every id, clump in @clumps {
    if clump.is_living() { @stands_on_mother(id, clump) }
  }
}

spec fn Garden.stands_on_mother(self, id: Int, clump: Clump) -> Bool {
  @family.stems.first_where(stem => stem.lives_in(id))?.spot == clump.center()
}

// Starts a clump at each spot, from one grown stem.
pub fn Garden.new(seed: Int, week: Int, spots: [Spot]) -> Garden {
  claim result.is_sound() and result.week == week
  claim every stem in result.family.stems { stem.is_living() }

  var rng = random.new(seed), family = Family()
  for id, spot in spots {
    invariant family.stems.size == id
    invariant every at, stem in family.stems {
      stem.lives_in(at)
        and stem.spot == spots[at]
        and week <= stem.due <= week + harvest_age
        and stem.weeks_late == 0
        and stem.taken_kg == 0
    }

    // allow(slow-guard): There are only a dozen founders to count.
    family.plant_founder(id, spot, week - rng.between(grown_age, flowering_age - 4))
  }

  clumps = spots.map(spot => Clump { planted: Step { week, spot } })
  Garden { seed, week, soil: Soil(seed), family, clumps }
}

pub fn Garden.stem(self, id: Int) -> read Stem { @family.stems[id] }

pub fn Garden.stem_ids(self) -> List<Int> { List.filled_by(@family.stems.size, id => Int(id)) }

pub fn Garden.clump_ids(self) -> List<Int> { List.filled_by(@clumps.size, id => Int(id)) }

pub fn Garden.living_clumps(self) -> List<Int> {
  claim every id in result { 0 <= id < @clumps.size and @clumps[id].ended is none }
  claim every id, clump in @clumps {
    if clump.ended is none { result.has(id) }
  }

  claim every later in 0..result.size {
    every earlier in 0..later { result[earlier] < result[later] }
  }

  @clump_ids().filter(id => @clumps[id].is_living())
}

pub spec fn Garden.has_living(self, clump: Int) -> Bool {
  0 <= clump < @clumps.size and @clumps[clump].ended is none
}

// Whether a stem is the eldest that's alive in its clump.
pub spec fn Garden.leads(self, id: Int) -> Bool {
  0 <= id < @family.stems.size
    and @family.stems[id].is_living()
    and every elder in 0..id { not @family.stems[elder].lives_in(@family.stems[id].clump) }
}

// Whether a stem is alive and has its place: it was kept, or has flowered, or leads its clump.
pub spec fn Garden.is_settled(self, id: Int) -> Bool {
  0 <= id < @family.stems.size
    and @family.stems[id].is_living()
    and (@family.stems[id].is_kept
      or @family.stems[id].due - @week <= rulebook.ripe_age - rulebook.flowering_age
      or @leads(id))
}

pub fn Garden.mother_of(self, clump: Int) -> Int? { @family.eldest_in(clump) }

// The stem whose shoot was moved to start a clump. The first clumps have none.
pub fn Garden.parent_of_clump(self, clump: Int) -> Int? {
  (try @family.stems.first_where(stem => stem.clump == clump)).parent
}

// The centers of the living clumps, but for one if it's given.
pub fn Garden.centers(self, without: Int? = none) -> List<Spot> {
  // A clump that has died out has no center, so it has no roots and takes up no room.
  claim every spot in result {
    any id, clump in @clumps {
      clump.ended is none and id != without and clump.center() == spot
    }
  }

  claim every id, clump in @clumps {
    if clump.ended is none and id != without { result.has(clump.center()) }
  }

  claim result.size
    == range_list(0, @clumps.size).count(id => @clumps[id].ended is none and id != without)

  @living_clumps().filter(id => id != without).map(id => @clumps[id].center())
}

// What a clump would find if it stood at `spot`. With no clump, it's what a new one would find.
pub fn Garden.ground(self, spot: Spot, clump: Int?) -> Ground {
  @soil.ground(spot, @centers(without: clump))
}

pub fn Garden.ration(self, clump: Int, roots: RootMap) -> Food {
  require 0 <= clump < @clumps.size

  // It goes by the ground, the season and the age of the clump's roots, and never by its stems.
  claim result == @soil.ration(
    @clumps[clump].center(),
    roots,
    calendar.season(@week).rain * @clumps[clump].root_strength(@week) / 100,
  )

  percent = calendar.season(@week).rain * @clumps[clump].root_strength(@week) / 100
  @soil.ration(@clumps[clump].center(), roots, percent)
}

pub fn Garden.grow(edit self) {
  // Each living clump is fed exactly once.
  spec before = old self
  claim keeps_history(before.family.stems, @family.stems)
  claim every id, stem in before.family.stems {
    if stem.is_living()
        and before.has_living(stem.clump)
        and before.ration(stem.clump, RootMap(before.centers())) returns ration {
      @family.stems[id].eaten == stem.eaten + meal(before.family.stems, stem, before.week, ration)
    }
  }

  // The soil weathers once, under the roots of the clumps that began the week.
  claim if weathered(before.soil, RootMap(before.centers())) returns soil { @soil == soil }

  // The stems whose week has come are harvested, and any new one is a shoot.
  claim @week == before.week + 1
  claim every id, stem in before.family.stems {
    now = @family.stems[id]
    fate: Fate = if stem.is_living() and stem.cut_week() <= before.week {
      :harvested(before.week)
    } else {
      stem.fate
    }

    now == Stem {
      ..stem,
      eaten: now.eaten,
      eaten_late: now.eaten_late,
      shoot_count: now.shoot_count,
      fate,
    } and counts_late_food(stem, now, before.week)
  }

  claim every id in before.family.stems.size..@family.stems.size {
    @family.stems[id].parent is not none and @family.stems[id].weeks_late == 0
  }

  // The new bunches are those of the stems as they stand once they've eaten.
  claim fed(before) returns _
    and @family.bunches == before.family.bunches + harvest_of(fed(before).family.stems, before.week)
  claim @family.top_ups == before.family.top_ups
  claim if before.is_sound() { @is_sound() }

  roots = RootMap(@centers())
  @feed_clumps(roots)
  @soil.weather(roots)
  @family.harvest(@week)
  @week += 1
  @send_up_shoots()
  @follow_mothers()
}

// Claims can't make a call that edits, so they use these three. A top-up uses the last to look
// ahead.
fn weathered(take soil: Soil, roots: RootMap) -> Soil {
  soil.weather(roots)
  soil
}

fn fed(take garden: Garden) -> Garden {
  garden.feed_clumps(RootMap(garden.centers()))
  garden
}

pub fn grown(take garden: Garden) -> Garden {
  garden.grow()
  garden
}

// A clump finds the same food whatever stems it has, and whatever stems its neighbors have.
pub proof fn food_ignores_the_stems(garden: Garden, family: Family, clump: Int) {
  require garden.has_living(clump)

  spec other = Garden { ..garden, family }
  claim other.ration(clump, RootMap(other.centers()))
    == garden.ration(clump, RootMap(garden.centers()))
}

// So in a week of the real game, each stem eats less than it would on the same ground if any other
// in its clump had been cut down.
pub proof fn extra_shoots_cost(garden: Garden, thinned: Family, id: Int, extra: Int) {
  spec stems = garden.family.stems

  require 0 <= id < stems.size and 0 <= extra < stems.size and id != extra
  require stems[id].is_living() and stems[extra].lives_in(stems[id].clump)
  require garden.has_living(stems[id].clump)
  require changes_only(stems, thinned.stems, extra, Stem {
    ..stems[extra],
    fate: :mulched(garden.week),
  })

  spec clump = stems[id].clump
  claim if garden.ration(clump, RootMap(garden.centers())) returns _
      and grown(garden) returns crowded
      and grown(Garden { ..garden, family: thinned }) returns spared {
    crowded.stem(id).eaten < spared.stem(id).eaten
  }

  food_ignores_the_stems(garden, thinned, clump)
  prove appetites(thinned.stems, clump, garden.week)
    == appetites(stems.without(extra), clump, garden.week)
  family.every_stem_costs(
    garden.family,
    id,
    extra,
    garden.week,
    garden.ration(clump, RootMap(garden.centers())),
  )
}

// A week gives the same bunches after a top-up from a stem that's cut later.
pub proof fn a_top_up_spares_the_harvest(garden: Garden, sliced: Family, id: Int) {
  spec stems = garden.family.stems

  require 0 <= id < stems.size and stems[id].due + stems[id].weeks_late > garden.week
  require every stem in stems { not stem.is_living() or garden.has_living(stem.clump) }
  require sliced.stems.size == stems.size and sliced.bunches == garden.family.bunches
  require changes_only(stems, sliced.stems, id, Stem {
    ..stems[id],
    taken_kg: sliced.stems[id].taken_kg,
  })

  spec other = Garden { ..garden, family: sliced }
  claim if grown(garden) returns plain and grown(other) returns topped {
    topped.family.bunches == plain.family.bunches
  }

  // Both gardens find the same food and share it alike, so every stem eats the same.
  prove every clump in 0..garden.clumps.size {
    if garden.has_living(clump) {
      other.ration(clump, RootMap(other.centers()))
        == garden.ration(clump, RootMap(garden.centers()))
    }
  }

  prove every clump: Int {
    appetites(sliced.stems, clump, garden.week) == appetites(stems, clump, garden.week)
  }

  if fed(garden) returns one and fed(other) returns two {
    prove every at in 0..stems.size { one.family.stems[at].eaten == two.family.stems[at].eaten }
    prove every at in 0..stems.size {
      has_only_eaten(stems[at], one.family.stems[at], garden.week)
        and has_only_eaten(sliced.stems[at], two.family.stems[at], garden.week)
    }

    family.harvests_agree(one.family.stems, two.family.stems, garden.week)
  }
}

fn Garden.feed_clumps(edit self, roots: RootMap) {
  spec before = old self
  claim self == Garden { ..before, family: @family }
  claim @family.stems.size == before.family.stems.size
  claim keeps_history(before.family.stems, @family.stems)
  claim every id, stem in before.family.stems { has_only_eaten(stem, @family.stems[id], @week) }
  claim every clump: Int {
    if before.has_living(clump) { before.ration(clump, roots) returns _ }
  }

  claim every id, stem in before.family.stems {
    if stem.is_living()
        and before.has_living(stem.clump)
        and before.ration(stem.clump, roots) returns ration {
      @family.stems[id].eaten == stem.eaten + meal(before.family.stems, stem, @week, ration)
    }
  }

  clumps = @living_clumps()
  for done, clump in clumps {
    invariant every earlier in clumps[..done] { before.ration(earlier, roots) returns _ }
    invariant every id, stem in before.family.stems {
      if not clumps[..done].has(stem.clump) { @family.stems[id].eaten == stem.eaten }
    }

    invariant every id, stem in before.family.stems {
      if stem.is_living()
          and clumps[..done].has(stem.clump)
          and before.ration(stem.clump, roots) returns ration {
        @family.stems[id].eaten == stem.eaten + meal(before.family.stems, stem, @week, ration)
      }
    }

    prove not clumps[..done].has(clump)
    prove appetites(@family.stems, clump, @week) == appetites(before.family.stems, clump, @week)
    @family.feed(clump, @week, @ration(clump, roots))
  }
}

fn Garden.send_up_shoots(edit self) {
  claim self == Garden { ..old self, family: @family }
  claim keeps_history(old @family.stems, @family.stems)
  claim every id, stem in old @family.stems {
    @family.stems[id] == Stem { ..stem, shoot_count: @family.stems[id].shoot_count }
  }

  claim every id in old @family.stems.size..@family.stems.size {
    @family.stems[id].parent is not none and @family.stems[id].weeks_late == 0
  }

  claim if (old self).has_sound_stems() { @has_sound_stems() }

  for id in 0..@family.stems.size {
    if @is_ready_to_sprout(id) { @family.sprout(id, @spot_for_shoot(id), @week) }
  }
}

// Moves each clump to its mother, and ends any that has none left.
pub fn Garden.follow_mothers(edit self) {
  claim self == Garden { ..old self, clumps: @clumps }
  claim @clumps.size == old @clumps.size
  claim @stands_on_mothers()
  claim if (old self).has_sound_stems() { @has_sound_stems() }

  // A trail only gets longer, and a clump that has died out stays as it was.
  claim every id, clump in old @clumps {
    @clumps[id] == Clump { ..clump, steps: @clumps[id].steps, ended: @clumps[id].ended }
      and @clumps[id].steps.starts_with(clump.steps)
      and (clump.is_living() or @clumps[id] == clump)
  }

  living = @living_clumps()
  for done, id in living {
    invariant self == Garden { ..old self, clumps: @clumps } and @clumps.size == old @clumps.size
    invariant every other, clump in old @clumps {
      now = @clumps[other]
      if living[..done].has(other) {
        now == Clump { ..clump, steps: now.steps, ended: now.ended }
          and now.steps.starts_with(clump.steps)
          and if now.is_living() {
            @stands_on_mother(other, now)
          } else {
            @mother_of(other) is none
          }
      } else {
        now == clump
      }
    }

    prove not living[..done].has(id)
    if @mother_of(id) is some(mother) {
      spot = @stem(mother).spot
      if spot != @clumps[id].center() { @clumps[id].steps.push(Step { week: @week, spot }) }
    } else {
      @clumps[id].ended = @week
    }
  }
}

// Chance depends only on the seed and on the stem itself, so what's done to one clump doesn't
// change the shoots of another, and neither does Undo.
fn Garden.luck(self, stem: Stem, draw: Int) -> Int {
  place = stem.spot.y * plot.width + stem.spot.x
  random.stream(@seed, (stem.sprouted * plot.width * plot.depth + place) * 16 + draw).below(1000)
}

// A stem's shoots come up about five weeks apart, between its growing up and its flowering.
fn Garden.is_ready_to_sprout(self, id: Int) -> Bool {
  stem = @stem(id)
  if not stem.is_living() or stem.shoot_count >= shoots_per_stem { return false }
  first_age = grown_age + 1 + 5 * stem.shoot_count + @luck(stem, stem.shoot_count) % 5
  first_age <= stem.age(@week) <= flowering_age and @family.has_room_in(stem.clump)
}

// Shoots come up on different sides of their parent, and turn aside from the hedge and other stems.
fn Garden.spot_for_shoot(self, parent: Int) -> Spot {
  stem = @stem(parent)
  first_side = @luck(stem, 8) % 8 + stem.shoot_count * (3 + 2 * (@luck(stem, 9) % 2))
  wobble = @luck(stem, 10 + stem.shoot_count)
  spots = List.filled_by(8, turn => Direction.all[(first_side + turn) % 8]).filter_map(way => {
    Spot.at(stem.spot.x + way.dx + wobble % 21 - 10, stem.spot.y + way.dy + wobble / 48 - 10)
  })

  spots.first_where(spot => @is_clear(spot)) else spots[0]
}

fn Garden.is_clear(self, spot: Spot) -> Bool {
  not @family.stems.any(stem => stem.is_living() and stem.spot.is_within(45, spot))
}
