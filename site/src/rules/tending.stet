// What the gardener can do, and when it's allowed.
import json { Json }
import ./calendar
import ./clump { Clump, Step }
import ./deciding {
  are_sisters, candidates, is_mother, is_undecided, is_unsettled, is_waiting, is_young,
  is_younger_than, undecided_sisters,
}
import ./family
import ./garden { Garden, a_top_up_spares_the_harvest, grown }
import ./harvesting { can_set_cut, is_offered }
import ./market
import ./plot { Spot }
import ./soil { RootMap }
import ./stem { Stem }
import ./succession { can_carry_on, carries_on, ends_no_clump }
import ./topping_up { is_topped_up, missing_kg, top_up_kg }

// A new clump has to be this many centimeters from every other.
pub const planting_gap = 200

pub type Move =
  | choose(stem: Int)  // Keeps a stem, and mulches its undecided sisters.
  | keep(stem: Int)
  | mulch(stem: Int)
  | transplant(stem: Int, to: Spot)
  | ask_keza(clump: Int, is_helped: Bool)
  | wait
  | set_cut(stem: Int, week: Int)
  | top_up(stem: Int)  // Slices off what this week's load is short of.

pub Move is Json

pub fn can_transplant(garden: Garden, id: Int) -> Bool {
  is_young(garden, id)
    and garden.stem(id).stage(garden.week) == :shoot
    and not is_mother(garden, id)
}

pub fn can_plant_at(garden: Garden, spot: Spot) -> Bool {
  claim result == every clump in garden.clumps {
    clump.ended is not none or clump.center().squared_distance(spot) >= 200 * 200
  }

  not garden.centers().any(center => center.is_within(planting_gap, spot))
}

// It tries a spot in every second meter, and returns none if they're all taken.
pub fn best_free_spot(garden: Garden) -> Spot? {
  var spots = List<Spot>()
  for x in 100..plot.width by 200 {
    for y in 50..plot.depth by 200 { spots.push(Spot { x, y }) }
  }

  spots.filter(spot => can_plant_at(garden, spot)).max_by(spot => garden.ground(spot, none).worth())
}

pub fn is_allowed(garden: Garden, move: Move) -> Bool {
  claim result
    == (garden.week < 260 and match move {
      :choose(id) => is_unsettled(garden, id)
        or (is_younger_than(garden, id, 32) and any other in 0..garden.family.stems.size {
          are_sisters(garden, id, other) and is_unsettled(garden, other)
        })
      :keep(id) => is_unsettled(garden, id)
      :mulch(id) => is_younger_than(garden, id, 32)
      :transplant(id, spot) =>
        is_younger_than(garden, id, 16) and not garden.leads(id) and can_plant_at(garden, spot)
      :ask_keza(clump, _) => garden.has_living(clump)
      :wait => true
      :set_cut(id, week) => is_offered(garden, id, week) and week != garden.stem(id).cut_week()
      :top_up(id) => is_offered(garden, id, garden.week)
        and garden.week != garden.stem(id).cut_week()
        and 1 <= missing_kg(garden) <= 10
        and garden.stem(id).covers(garden.stem(id).taken_kg + missing_kg(garden), garden.week)
    })

  if garden.week >= calendar.last_week { return false }
  match move {
    :choose(id) => is_young(garden, id)
      and (is_undecided(garden, id) or not undecided_sisters(garden, id).is_empty())
    :keep(id) => is_undecided(garden, id)
    :mulch(id) => is_young(garden, id)
    :transplant(id, spot) => can_transplant(garden, id) and can_plant_at(garden, spot)
    :ask_keza(clump, _) => 0 <= clump < garden.clumps.size and garden.clumps[clump].is_living()
    :wait => true
    :set_cut(id, week) => can_set_cut(garden, id, week)
    :top_up(id) => top_up_kg(garden, id) is not none
  }
}

// Returns false, and changes nothing, if the move isn't allowed.
pub fn play(edit garden: Garden, move: Move) -> Bool {
  claim result == is_allowed(old garden, move)
  claim if not result { identical(garden, old garden) }
  claim if (old garden).is_sound() { garden.is_sound() }
  claim if (old garden).has_no_founders() { garden.has_no_founders() }

  // No move rewrites the past, and only waiting feeds a stem or cuts a bunch.
  spec stems = old garden.family.stems
  claim family.keeps_history(stems, garden.family.stems)
  claim garden.family.bunches.starts_with(old garden.family.bunches)
  claim garden.week == old garden.week + if result and move == :wait { 1 } else { 0 }
  claim if move != :wait {
    garden.family.bunches == old garden.family.bunches
      and every id, stem in stems { garden.family.stems[id].eaten == stem.eaten }
  }

  claim if result and move == :wait {
    grown(old garden) returns _ and garden.family.bunches == grown(old garden).family.bunches
  }

  // In a week's wait, each living stem eats its one share.
  claim every id, stem in stems {
    if result
        and move == :wait
        and (old garden).is_sound()
        and stem.is_living()
        and (old garden).ration(stem.clump, RootMap((old garden).centers())) returns ration {
      garden.family.stems[id].eaten
        == stem.eaten + family.meal(stems, stem, old garden.week, ration)
    }
  }

  // A settled stem stays so until it's harvested, unless the player mulches that very stem.
  claim every id in 0..stems.size {
    if (old garden).is_sound() and (old garden).is_settled(id) and move != :mulch(id) {
      garden.is_settled(id) or garden.family.stems[id].fate == :harvested(old garden.week)
    }
  }

  // Only setting a stem's cut, or moving it as a shoot, changes its week. So Keza never does, and a
  // new stem has its ripe week.
  claim every id, now in garden.family.stems {
    if id >= stems.size {
      now.cut_week() == now.due
    } else if result and move is :set_cut(which, week) and which == id {
      now.cut_week() == week and now.due == stems[id].due
    } else {
      now.weeks_late == stems[id].weeks_late
        and (now.due == stems[id].due or (move is :transplant(which, _) and which == id))
    }
  }

  // Nothing else takes hands off a bunch, so Keza never does. A top-up takes just what was missing,
  // and changes no other part of the garden.
  spec top_ups = old garden.family.top_ups
  claim if result and move is :top_up(id) {
    is_topped_up(old garden, garden, id, missing_kg(old garden))
  } else {
    garden.family.top_ups == top_ups
  }

  // Only what a stem eats by the end of its ripe week goes into its bunch.
  claim every id, stem in stems {
    family.counts_late_food(stem, garden.family.stems[id], old garden.week)
  }

  // A stem is harvested by the wait in the week of its cut, and by no other move.
  claim every id, stem in stems {
    if (old garden).is_sound() and stem.is_living() {
      (garden.family.stems[id].fate is :harvested(_))
        == (result and move == :wait and stem.cut_week() == old garden.week)
    }
  }

  claim if result and (old garden).is_sound() { is_carried_out(move, old garden, garden) }
  claim if move is :ask_keza(_, _) { ends_no_clump(old garden, garden) }

  if not is_allowed(garden, move) { return false }
  match move {
    :choose(id) => choose(edit garden, id)
    :keep(id) => garden.family.keep(id)
    :mulch(id) => mulch(edit garden, id)
    :transplant(id, spot) => transplant(edit garden, id, spot)
    :ask_keza(clump, is_helped) => garden.clumps[clump].is_helped = is_helped
    :wait => garden.grow()
    :set_cut(id, week) => garden.family.set_cut(id, week - garden.stem(id).due)
    :top_up(id) => {
      kg = top_up_kg(garden, id) else panic("the move was allowed")
      garden.family.top_up(id, garden.week, kg)

      // Keza has nothing new to do, and the rest of the load stays just as it was weighed.
      return true
    }
  }

  garden.follow_mothers()
  spec unhelped = garden
  let_keza_work(edit garden)
  proof thinning_keeps_it_sound(unhelped, garden)
  true
}

// Claims can't make a call that edits, so they use this.
fn played(take garden: Garden, move: Move) -> Garden {
  _ = play(edit garden, move)
  garden
}

// The kilos that a top-up goes by are just those that One week would be short of.
pub proof fn one_week_is_short_of_the_missing_kilos(garden: Garden) {
  require 0 <= garden.week < 260
  claim if played(garden, :wait) returns next
      and market.loads(next.family.bunches, next.family.top_ups, next.week) returns loads {
    missing_kg(garden) == 25 - loads[garden.week].carried
  }
}

// Top up, followed by One week, always sends a full load.
pub proof fn a_top_up_fills_the_load(garden: Garden, id: Int) {
  require garden.is_sound() and 0 <= garden.week and is_allowed(garden, :top_up(id))
  claim if played(garden, :top_up(id)) returns topped
      and played(topped, :wait) returns next
      and market.loads(next.family.bunches, next.family.top_ups, next.week) returns loads {
    loads[garden.week].carried == 25
  }

  // The week cuts the same bunches that the missing kilos were found from, and the hands add to
  // those.
  prove missing_kg(garden) returns _ and grown(garden) returns _

  if played(garden, :top_up(id)) returns topped
      and played(topped, :wait) returns next
      and grown(garden) returns plain {
    prove topped == Garden { ..garden, family: topped.family }
    prove grown(topped) returns _
    prove grown(Garden { ..garden, family: topped.family }) returns _
    a_top_up_spares_the_harvest(garden, topped.family, id)
    prove next.family.bunches == plain.family.bunches
    prove next.family.top_ups == topped.family.top_ups
    market.a_top_up_adds_to_its_load(
      plain.family.bunches,
      garden.family.top_ups,
      topped.family.top_ups,
      topped.family.top_ups[garden.family.top_ups.size],
      garden.week + 1,
    )
  }
}

// The player got what they asked for, even after Keza has had her turn.
spec fn is_carried_out(move: Move, before: Garden, after: Garden) -> Bool {
  stems = after.family.stems
  match move {
    :choose(id) => after.is_settled(id) and mulches_sisters(before, after, id)
    :keep(id) => after.is_settled(id)
    :mulch(id) => stems.get(id)?.fate == :mulched(before.week)
    :transplant(id, spot) => after.leads(id)
      and stems[id].spot == spot
      and stems[id].clump == before.clumps.size
      and before.family.stems.get(id)?.due == stems[id].due - 6
    :ask_keza(clump, is_helped) => after.clumps.get(clump)?.is_helped == is_helped
    :wait => after.week == before.week + 1
    :set_cut(id, week) => after.is_settled(id) and stems[id].cut_week() == week
    :top_up(id) => after.is_settled(id)
  }
}

spec fn mulches_sisters(before: Garden, after: Garden, id: Int) -> Bool {
  every other in 0..before.family.stems.size {
    if are_sisters(before, id, other) and is_unsettled(before, other) {
      after.family.stems.get(other)?.fate == :mulched(before.week)
    }
  }
}

// All that has happened is that stems were kept, and that undecided ones were mulched.
pub spec fn only_thins(before: Garden, after: Garden) -> Bool { thins(before, after, none) }

// The same, but the stem `besides` may have been mulched even if it was settled.
spec fn thins(before: Garden, after: Garden, besides: Int?) -> Bool {
  after == Garden { ..before, soil: after.soil, family: after.family }
    and after.family.bunches == before.family.bunches
    and after.family.top_ups == before.family.top_ups
    and after.family.stems.size == before.family.stems.size
    and every id, stem in before.family.stems {
      now = after.family.stems[id]
      may_go = stem.is_living() and (id == besides or not before.is_settled(id))
      now == Stem {
        ..stem,
        is_kept: stem.is_kept or (stem.is_living() and now.is_kept),
        fate: now.fate,
      } and (now.fate == stem.fate or (may_go and now.fate == :mulched(before.week)))
    }
}

pub proof fn thinning_keeps_it_sound(before: Garden, after: Garden) {
  require only_thins(before, after)
  claim if before.is_sound() { after.is_sound() }
}

pub fn choose(edit garden: Garden, id: Int) {
  claim only_thins(old garden, garden)
  claim garden.is_settled(id)
  claim mulches_sisters(old garden, garden, id)

  sisters = undecided_sisters(garden, id)
  for done, sister in sisters {
    invariant every gone in sisters[..done] {
      garden.family.stems[gone].fate == :mulched(garden.week)
    }

    clear(edit garden, sister)
  }

  garden.family.keep(id)
}

// No stem has gone but some of `passed_over` and of their shoots, all in one clump.
spec fn takes_only(before: Garden, after: Garden, clump: Int, passed_over: [Int]) -> Bool {
  every id, stem in before.family.stems {
    after.family.stems.get(id)?.fate == stem.fate
      or (stem.clump == clump and any gone in passed_over { id == gone or stem.parent == gone })
  }
}

// A stem that's passed over goes with any undecided shoots of its own, or they'd need choosing
// next.
fn clear(edit garden: Garden, id: Int) {
  claim thins(old garden, garden, id)
  claim takes_only(old garden, garden, old garden.stem(id).clump, [id])

  for other in garden.family.living_in(garden.stem(id).clump) {
    invariant only_thins(old garden, garden)
    invariant takes_only(old garden, garden, old garden.stem(id).clump, [id])

    if garden.stem(other).parent == id and is_undecided(garden, other) { mulch(edit garden, other) }
  }

  mulch(edit garden, id)
}

fn mulch(edit garden: Garden, id: Int) {
  garden.soil.add_mulch(garden.stem(id).spot, garden.stem(id).eaten)
  garden.family.mulch(id, garden.week)
}

fn transplant(edit garden: Garden, id: Int, spot: Spot) {
  garden.family.transplant(id, garden.clumps.size, spot)
  garden.clumps.push(Clump { planted: Step { week: garden.week, spot } })
}

fn let_keza_work(edit garden: Garden) {
  claim only_thins(old garden, garden)
  claim ends_no_clump(old garden, garden)

  for clump in garden.living_clumps() {
    if garden.clumps[clump].is_helped { tend_like_keza(edit garden, clump) }
  }
}

// She tends every clump, whether or not it was given to her, as in the opening and the forecast.
pub fn tend_all_like_keza(edit garden: Garden) {
  claim only_thins(old garden, garden)
  claim ends_no_clump(old garden, garden)

  for clump in garden.living_clumps() { tend_like_keza(edit garden, clump) }
}

// Keza leaves each clump one successor that can carry it on, and picks the shoot on the best
// ground. She never looks at the calendar, and never plants.
pub fn tend_like_keza(edit garden: Garden, clump: Int) {
  claim only_thins(old garden, garden)
  claim ends_no_clump(old garden, garden)

  shoots = candidates(garden, clump)
  if shoots.is_empty() { return }
  pick = kezas_pick(garden, clump, shoots)
  passed_over = shoots.filter(id => id != pick)
  for id in passed_over {
    invariant only_thins(old garden, garden) and takes_only(old garden, garden, clump, passed_over)

    clear(edit garden, id)
  }

  if pick is some(id) { garden.family.keep(id) }
  proof passing_over_ends_no_clump(old garden, garden, clump, passed_over)
}

// A stem that's settled or waiting, and isn't passed over, keeps its shoots too. And a shoot that
// goes with its parent had a parent that could carry on. So it's enough to spare one such stem.
proof fn passing_over_ends_no_clump(before: Garden, after: Garden, clump: Int, passed_over: [Int]) {
  spec stems = before.family.stems

  require only_thins(before, after) and takes_only(before, after, clump, passed_over)
  require every gone in passed_over { is_waiting(before, gone) and stems[gone].clump == clump }
  require if any gone in passed_over { carries_on(before, gone) } {
    any heir, stem in stems {
      stem.clump == clump
        and carries_on(before, heir)
        and (before.is_settled(heir) or is_waiting(before, heir))
        and not passed_over.has(heir)
    }
  }

  claim ends_no_clump(before, after)
}

// Which of the waiting `shoots` she keeps. It's none if a settled stem is the successor already.
fn kezas_pick(garden: Garden, clump: Int, shoots: [Int]) -> Int? {
  claim if result is some(id) { shoots.has(id) }
  claim if any id in shoots { carries_on(garden, id) } {
    any id, stem in garden.family.stems {
      carries_on(garden, id) and (id == result or (stem.clump == clump and garden.is_settled(id)))
    }
  }

  settled = garden.family.living_in(clump)
    .filter(id => is_young(garden, id) and not is_undecided(garden, id))
  if settled.any(id => can_carry_on(garden, id)) { return none }
  able = shoots.filter(id => can_carry_on(garden, id))
  if not able.is_empty() { return on_best_ground(garden, clump, able) }

  // The clump will end whatever she does, so any one stem will do for its last bunch.
  if settled.is_empty() { on_best_ground(garden, clump, shoots) } else { none }
}

fn on_best_ground(garden: Garden, clump: Int, shoots: [Int]) -> Int? {
  shoots.max_by(id => garden.ground(garden.stem(id).spot, clump).worth())
}
