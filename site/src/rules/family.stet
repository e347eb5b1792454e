// Every stem that the garden has ever had, and every bunch. Only this file can change them, so the
// garden's three rules are kept here. A stem's id is its position in `stems`.
import ./food { Food, max_stems }
import ./plot { Spot }
import ./stem { BunchKg, Stem, WeeksLate, harvest_age, moving_setback }

pub data Bunch { stem: Int, week: Int, kg: BunchKg, weeks_late: WeeksLate = 0 }

// A few hands, sliced off a bunch that goes on hanging.
pub const most_top_up_kg = 10
pub type TopUpKg = Int where 1 <= it <= most_top_up_kg
pub data TopUp { stem: Int, week: Int, kg: TopUpKg }

fn bunch_of(id: Int, stem: Stem, week: Int) -> Bunch {
  Bunch { stem: id, week, kg: stem.left_kg(), weeks_late: stem.weeks_late }
}

spec fn kg_taken_from(top_ups: [TopUp], id: Int) -> Int {
  top_ups.sum(top_up => if top_up.stem == id { Int(top_up.kg) } else { 0 })
}

pub type Family {
  pub readonly stems: List<Stem> = [],
  pub readonly bunches: List<Bunch> = [],
  pub readonly top_ups: List<TopUp> = [],
  pub readonly founder_count: Int = 0,

  // The stems before this one are all dead. Late in a game that's most of them, so searches skip
  // them.
  first_living: Int = 0,
}
  claim 0 <= @first_living <= @stems.size
  claim every id in 0..@first_living { not @stems[id].is_living() }
  // Every stem but the founders has one parent, which came before it.
  claim 0 <= @founder_count <= @stems.size
  claim every id, stem in @stems {
    if stem.parent is some(parent) { 0 <= parent < id } else { id < @founder_count }
  }
  // No stem yields two bunches, and one that has yielded is dead.
  claim every later in 0..@bunches.size {
    every earlier in 0..later { @bunches[earlier].stem != @bunches[later].stem }
  }
  claim every bunch in @bunches {
    0 <= bunch.stem < @stems.size and @stems[bunch.stem].fate == :harvested(bunch.week)
  }
  // Every stem that was harvested has its bunch, which weighs what the stem had earned.
  claim every id, stem in @stems {
    if stem.fate is :harvested(week) {
      stem.taken_kg < stem.bunch_kg() and @bunches.has(bunch_of(id, stem, week))
    }
  }
  // Each top-up is charged to its stem. So a stem's top-ups and its cut come to just one bunch.
  claim every top_up in @top_ups { 0 <= top_up.stem < @stems.size }
  claim every id, stem in @stems { stem.taken_kg == kg_taken_from(@top_ups, id) }
  claim every bunch in @bunches {
    bunch.kg + kg_taken_from(@top_ups, bunch.stem) == @stems[bunch.stem].bunch_kg()
  }
  claim every clump: Int { @stems.count(stem => stem.lives_in(clump)) <= max_stems }
  claim every method { keeps_history(old @stems, @stems) }
  claim every method { @bunches.starts_with(old @bunches) }
  // Only feeding changes what a stem has eaten, and a new stem has eaten nothing.
  claim every method except [feed] {
    every id, stem in @stems {
      stem.eaten == if id < old @stems.size { (old @stems)[id].eaten } else { 0 }
        and stem.eaten_late == if id < old @stems.size { (old @stems)[id].eaten_late } else { 0 }
    }
  }
  // Only a move changes where a stem stands, or its ripe week.
  claim every method except [transplant] {
    every id, stem in old @stems {
      (@stems[id].clump, @stems[id].spot, @stems[id].due) == (stem.clump, stem.spot, stem.due)
    }
  }
  // A stem is to be cut in its ripe week until another is set.
  claim every method except [set_cut] {
    every id, stem in @stems {
      stem.weeks_late == if id < old @stems.size { Int((old @stems)[id].weeks_late) } else { 0 }
    }
  }
  claim every method except [harvest, cut_bunch] { @bunches == old @bunches }
  claim every method except [top_up] { @top_ups == old @top_ups }

// No stem is forgotten or given another parent or birthday, one that's kept stays kept, and the
// dead stay as they are.
pub spec fn keeps_history(before: [Stem], after: [Stem]) -> Bool {
  before.size <= after.size and every id, stem in before {
    after[id].parent == stem.parent
      and after[id].sprouted == stem.sprouted
      and (after[id].is_kept or not stem.is_kept)
      and (stem.is_living() or after[id] == stem)
  }
}

// One stem has become `changed`, and the others are as they were.
pub spec fn changes_only(before: [Stem], after: [Stem], id: Int, changed: Stem) -> Bool {
  after.size == before.size and every other, stem in before {
    after[other] == if other == id { changed } else { stem }
  }
}

pub fn Family.new() -> Family { Family {} }

pub fn Family.has_room_in(self, clump: Int) -> Bool {
  claim result == (@stems.count(stem => stem.lives_in(clump)) < max_stems)

  @stems[@first_living..].count(stem => stem.lives_in(clump)) < max_stems
}

pub fn Family.eldest_in(self, clump: Int) -> Int? {
  claim result == @stems.find_where(stem => stem.lives_in(clump))

  @first_living + try @stems[@first_living..].find_where(stem => stem.lives_in(clump))
}

// The ids of a clump's living stems, from the first to have sprouted.
pub fn Family.living_in(self, clump: Int) -> List<Int> {
  claim every id in result { 0 <= id < @stems.size and @stems[id].lives_in(clump) }
  claim every id, stem in @stems {
    if stem.lives_in(clump) { result.has(id) }
  }

  claim every later in 0..result.size {
    every earlier in 0..later { result[earlier] < result[later] }
  }

  var ids = List<Int>()
  for id in @first_living..@stems.size {
    if @stems[id].lives_in(clump) { ids.push(id) }
  }

  ids
}

// Plants one of the first stems, which has to be done before any shoot comes up.
pub fn Family.plant_founder(edit self, clump: Int, spot: Spot, sprouted: Int) {
  require @stems.size == @founder_count and @has_room_in(clump)
  claim @stems
    == old @stems + [Stem { parent: none, clump, spot, sprouted, due: sprouted + harvest_age }]

  @stems.push(Stem { parent: none, clump, spot, sprouted, due: sprouted + harvest_age })
  @founder_count += 1
}

pub fn Family.sprout(edit self, parent: Int, spot: Spot, week: Int) {
  require 0 <= parent < @stems.size and @stems[parent].is_living()
  require @has_room_in(@stems[parent].clump)
  spec was = old @stems[parent]
  spec shoot = old @stems.size
  claim @stems.size == shoot + 1
  claim @stems[shoot]
    == Stem { parent, clump: was.clump, spot, sprouted: week, due: week + harvest_age }
  claim changes_only(old @stems, @stems[..shoot], parent, Stem {
    ..was,
    shoot_count: was.shoot_count + 1,
  })

  @stems[parent].shoot_count += 1
  clump = @stems[parent].clump
  @stems.push(Stem { parent, clump, spot, sprouted: week, due: week + harvest_age })
}

pub spec fn appetites(stems: [Stem], clump: Int, week: Int) -> Int {
  stems.sum(stem => if stem.lives_in(clump) { stem.exact_appetite(week) } else { 0 })
}

// What one of `stems` gets of its clump's ration: its appetite's fraction, rounded down.
pub spec fn meal(stems: [Stem], stem: Stem, week: Int, ration: Int) -> Int {
  ration * stem.exact_appetite(week) / max(appetites(stems, stem.clump, week), 1)
}

pub fn Family.total_appetite(self, clump: Int, week: Int) -> Int {
  claim result == appetites(@stems, clump, week)

  @stems[@first_living..].sum(stem => if stem.lives_in(clump) {
    Int(stem.appetite(week))
  } else {
    0
  })
}

// Divides a week's food among a clump's living stems, by their appetites.
pub fn Family.feed(edit self, clump: Int, week: Int, ration: Food) {
  claim @stems.size == old @stems.size
  claim every id, stem in old @stems {
    @stems[id].eaten - stem.eaten
      == if stem.lives_in(clump) { meal(old @stems, stem, week, ration) } else { 0 }
  }

  claim every id, stem in old @stems { has_only_eaten(stem, @stems[id], week) }

  total = @total_appetite(clump, week)
  for id in @first_living..@stems.size {
    edit stem = @stems[id]
    if stem.lives_in(clump) {
      share = food.share(ration, stem.appetite(week), total)
      stem.eaten += share
      if week > stem.due { stem.eaten_late += share }
    }
  }
}

// What a stem eats after its ripe week is counted apart, since it adds nothing to the bunch.
pub spec fn counts_late_food(before: Stem, after: Stem, week: Int) -> Bool {
  after.eaten_late - before.eaten_late
    == if week > before.due { after.eaten - before.eaten } else { 0 }
}

pub spec fn has_only_eaten(before: Stem, after: Stem, week: Int) -> Bool {
  after == Stem { ..before, eaten: after.eaten, eaten_late: after.eaten_late }
    and counts_late_food(before, after, week)
    and after.hanging_kg() >= before.hanging_kg()
}

// In any clump, each stem would get more if any other one were gone.
pub proof fn every_stem_costs(family: Family, id: Int, extra: Int, week: Int, ration: Food) {
  require 0 <= id < family.stems.size and 0 <= extra < family.stems.size and id != extra
  require family.stems[id].is_living() and family.stems[extra].lives_in(family.stems[id].clump)

  spec stem = family.stems[id]
  spec others = family.stems.without(extra)
  claim meal(family.stems, stem, week, ration) < meal(others, stem, week, ration)

  // The other stems include this one, and there are at most eight of them.
  spec (own, extras) = (stem.exact_appetite(week), family.stems[extra].exact_appetite(week))
  spec rest = appetites(others, stem.clump, week)
  appetites_are_bounded(others, stem.clump, week)

  // This is the bound that the next lemma needs.
  prove own <= rest <= (max_stems - 1) * food.max_appetite

  // With so few mouths, the loss is too large for rounding to hide.
  food.an_extra_stem_costs(ration, own, rest, extras)
}

proof fn appetites_are_bounded(stems: [Stem], clump: Int, week: Int) {
  claim appetites(stems, clump, week)
    <= food.max_appetite * stems.count(stem => stem.lives_in(clump))
}

// The bunches that a week's harvest gives, in order.
pub spec fn harvest_of(stems: [Stem], week: Int) -> [Bunch] {
  stem = stems.last() else return []
  id = stems.size - 1
  if stem.is_living() and stem.due + stem.weeks_late <= week and stem.taken_kg < stem.bunch_kg() {
    harvest_of(stems[..id], week) + [bunch_of(id, stem, week)]
  } else {
    harvest_of(stems[..id], week)
  }
}

// What's taken from a stem that isn't cut this week makes no difference to the week's harvest.
pub proof fn harvests_agree(one: [Stem], other: [Stem], week: Int) {
  require one.size == other.size and every id, stem in one {
    other[id] == stem
      or (stem.due + stem.weeks_late > week
        and other[id] == Stem { ..stem, taken_kg: other[id].taken_kg })
  }

  claim harvest_of(one, week) == harvest_of(other, week)

  if one.size > 0 {
    harvests_agree(one[..one.size - 1], other[..one.size - 1], week)
  }
}

// Cuts the bunch of every living stem whose week has come, which kills the stem.
pub fn Family.harvest(edit self, week: Int) {
  claim @stems.size == old @stems.size
  claim @bunches == old @bunches + harvest_of(old @stems, week)
  claim every id, stem in old @stems {
    if stem.is_living() and stem.cut_week() <= week {
      @bunches.has(bunch_of(id, stem, week))
        and @stems[id] == Stem { ..stem, fate: :harvested(week) }
    } else {
      @stems[id] == stem
    }
  }

  for id in 0..@stems.size {
    invariant @stems.size == old @stems.size
    invariant @bunches == old @bunches + harvest_of((old @stems)[..id], week)

    if @stems[id].is_living() and @stems[id].cut_week() <= week { @cut_bunch(id, week) }
  }

  @first_living = @stems.find_where(stem => stem.is_living()) else @stems.size
}

fn Family.cut_bunch(edit self, id: Int, week: Int) {
  proved require 0 <= id < @stems.size and @stems[id].is_living()
  claim @bunches == old @bunches + [bunch_of(id, old @stems[id], week)]

  @stems[id].fate = :harvested(week)
  @bunches.push(bunch_of(id, @stems[id], week))
}

pub fn Family.set_cut(edit self, id: Int, weeks_late: WeeksLate) {
  require 0 <= id < @stems.size and @stems[id].is_living()
  claim changes_only(old @stems, @stems, id, Stem { ..old @stems[id], weeks_late })

  @stems[id].weeks_late = weeks_late
}

pub fn Family.top_up(edit self, id: Int, week: Int, kg: TopUpKg) {
  require 0 <= id < @stems.size and @stems[id].is_living()
  spec was = old @stems[id]
  claim changes_only(old @stems, @stems, id, Stem { ..was, taken_kg: was.taken_kg + kg })
  claim @top_ups == old @top_ups + [TopUp { stem: id, week, kg }]

  @stems[id].taken_kg += kg
  @top_ups.push(TopUp { stem: id, week, kg })
}

pub fn Family.keep(edit self, id: Int) {
  require 0 <= id < @stems.size and @stems[id].is_living()
  claim changes_only(old @stems, @stems, id, Stem { ..old @stems[id], is_kept: true })

  @stems[id].is_kept = true
}

pub fn Family.mulch(edit self, id: Int, week: Int) {
  require 0 <= id < @stems.size and @stems[id].is_living()
  claim changes_only(old @stems, @stems, id, Stem { ..old @stems[id], fate: :mulched(week) })

  @stems[id].fate = :mulched(week)
}

pub fn Family.transplant(edit self, id: Int, clump: Int, spot: Spot) {
  require 0 <= id < @stems.size and @stems[id].is_living() and @has_room_in(clump)
  spec was = old @stems[id]
  claim changes_only(old @stems, @stems, id, Stem {
    ..was,
    clump,
    spot,
    due: was.due + moving_setback,
    is_kept: true,
  })

  stem = @stems[id]
  @stems[id] = Stem { ..stem, clump, spot, due: stem.due + moving_setback, is_kept: true }
}

// A stem, its parent, and so on back to a founder.
pub fn Family.lineage(self, id: Int) -> List<Int> {
  require 0 <= id < @stems.size
  claim result.size > 0 and result[0] == id and result[result.size - 1] < @founder_count
  claim every at in 1..result.size { @stems[result[at - 1]].parent == result[at] }

  var line: List<Int> = [id], eldest = id
  while @stems[eldest].parent is some(parent) {
    invariant 0 <= eldest < @stems.size and line.size > 0 and line[line.size - 1] == eldest
    invariant every at in 1..line.size {
      0 <= line[at - 1] < @stems.size and @stems[line[at - 1]].parent == line[at]
    }

    line.push(parent)
    eldest = parent
  }

  line
}
