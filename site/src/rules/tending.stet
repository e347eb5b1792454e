// The gardener's moves: when each is allowed, and all that it may change. Each kind's own rules are
// in the files that this one imports.
import json { Json }
import ./calendar
import ./deciding {
  are_sisters, is_undecided, is_unsettled, is_young, is_younger_than, undecided_sisters,
}
import ./family
import ./garden { Garden, a_top_up_spares_the_harvest, grown }
import ./harvesting { can_set_cut, is_offered }
import ./keza { let_keza_work }
import ./market
import ./plot { Spot }
import ./rulebook
import ./soil { RootMap }
import ./succession { ends_no_clump }
import ./thinning { choose, mulch, mulches_sisters, thinning_keeps_it_sound }
import ./topping_up { is_topped_up, missing_kg, top_up_kg }
import ./transplanting { can_plant_at, can_transplant, transplant }

pub type Move =
  | choose(stem: Int)  // Keeps a stem, and mulches its undecided sisters.
  | keep(stem: Int)
  | mulch(stem: Int)
  | transplant(stem: Int, to: Spot)
  | ask_keza(clump: Int, is_helped: Bool)
  | wait
  | set_cut(stem: Int, week: Int)
  | top_up(stem: Int)  // Slices off what this week's load is short of.

pub Move is Json

pub fn is_allowed(garden: Garden, move: Move) -> Bool {
  claim result
    == (garden.week < rulebook.weeks_in_game and match move {
      :choose(id) => is_unsettled(garden, id)
        or (is_younger_than(garden, id, rulebook.flowering_age)
          and any other in 0..garden.family.stems.size {
            are_sisters(garden, id, other) and is_unsettled(garden, other)
          })
      :keep(id) => is_unsettled(garden, id)
      :mulch(id) => is_younger_than(garden, id, rulebook.flowering_age)
      :transplant(id, spot) => is_younger_than(garden, id, rulebook.grown_age)
        and not garden.leads(id)
        and can_plant_at(garden, spot)
      :ask_keza(clump, _) => garden.has_living(clump)
      :wait => true
      :set_cut(id, week) => is_offered(garden, id, week) and week != garden.stem(id).cut_week()
      :top_up(id) => is_offered(garden, id, garden.week)
        and garden.week != garden.stem(id).cut_week()
        and 1 <= missing_kg(garden) <= rulebook.most_top_up_kg
        and garden.stem(id).covers(garden.stem(id).taken_kg + missing_kg(garden), garden.week)
    })

  if garden.week >= calendar.last_week { return false }
  match move {
    :choose(id) => is_young(garden, id)
      and (is_undecided(garden, id) or not undecided_sisters(garden, id).is_empty())
    :keep(id) => is_undecided(garden, id)
    :mulch(id) => is_young(garden, id)
    :transplant(id, spot) => can_transplant(garden, id) and can_plant_at(garden, spot)
    :ask_keza(clump, _) => 0 <= clump < garden.clumps.size and garden.clumps[clump].is_living()
    :wait => true
    :set_cut(id, week) => can_set_cut(garden, id, week)
    :top_up(id) => top_up_kg(garden, id) is not none
  }
}

// The player got what they asked for, even after Keza has had her turn.
spec fn is_carried_out(move: Move, before: Garden, after: Garden) -> Bool {
  stems = after.family.stems
  match move {
    :choose(id) => after.is_settled(id) and mulches_sisters(before, after, id)
    :keep(id) => after.is_settled(id)
    :mulch(id) => stems.get(id)?.fate == :mulched(before.week)
    :transplant(id, spot) => after.leads(id)
      and stems[id].spot == spot
      and stems[id].clump == before.clumps.size
      and before.family.stems.get(id)?.due == stems[id].due - rulebook.weeks_lost_by_moving
    :ask_keza(clump, is_helped) => after.clumps.get(clump)?.is_helped == is_helped
    :wait => after.week == before.week + 1
    :set_cut(id, week) => after.is_settled(id) and stems[id].cut_week() == week
    :top_up(id) => after.is_settled(id)
  }
}

// Returns false, and changes nothing, if the move isn't allowed.
pub fn play(edit garden: Garden, move: Move) -> Bool {
  claim result == is_allowed(old garden, move)
  claim if not result { identical(garden, old garden) }
  claim if (old garden).is_sound() { garden.is_sound() }
  claim if (old garden).has_no_founders() { garden.has_no_founders() }

  // No move rewrites the past, and only waiting feeds a stem or cuts a bunch.
  spec stems = old garden.family.stems
  claim family.keeps_history(stems, garden.family.stems)
  claim garden.family.bunches.starts_with(old garden.family.bunches)
  claim garden.week == old garden.week + if result and move == :wait { 1 } else { 0 }
  claim if move != :wait {
    garden.family.bunches == old garden.family.bunches
      and every id, stem in stems { garden.family.stems[id].eaten == stem.eaten }
  }

  claim if result and move == :wait {
    grown(old garden) returns _ and garden.family.bunches == grown(old garden).family.bunches
  }

  // In a week's wait, each living stem eats its one share.
  claim every id, stem in stems {
    if result
        and move == :wait
        and (old garden).is_sound()
        and stem.is_living()
        and (old garden).ration(stem.clump, RootMap((old garden).centers())) returns ration {
      garden.family.stems[id].eaten
        == stem.eaten + family.meal(stems, stem, old garden.week, ration)
    }
  }

  // A settled stem stays so until it's harvested, unless the player mulches that very stem.
  claim every id in 0..stems.size {
    if (old garden).is_sound() and (old garden).is_settled(id) and move != :mulch(id) {
      garden.is_settled(id) or garden.family.stems[id].fate == :harvested(old garden.week)
    }
  }

  // Only setting a stem's cut, or moving it as a shoot, changes its week. So Keza never does, and a
  // new stem has its ripe week.
  claim every id, now in garden.family.stems {
    if id >= stems.size {
      now.cut_week() == now.due
    } else if result and move is :set_cut(which, week) and which == id {
      now.cut_week() == week and now.due == stems[id].due
    } else {
      now.weeks_late == stems[id].weeks_late
        and (now.due == stems[id].due or (move is :transplant(which, _) and which == id))
    }
  }

  // Nothing else takes hands off a bunch, so Keza never does. A top-up takes just what was missing,
  // and changes no other part of the garden.
  spec top_ups = old garden.family.top_ups
  claim if result and move is :top_up(id) {
    is_topped_up(old garden, garden, id, missing_kg(old garden))
  } else {
    garden.family.top_ups == top_ups
  }

  // Only what a stem eats by the end of its ripe week goes into its bunch.
  claim every id, stem in stems {
    family.counts_late_food(stem, garden.family.stems[id], old garden.week)
  }

  // A stem is harvested by the wait in the week of its cut, and by no other move.
  claim every id, stem in stems {
    if (old garden).is_sound() and stem.is_living() {
      (garden.family.stems[id].fate is :harvested(_))
        == (result and move == :wait and stem.cut_week() == old garden.week)
    }
  }

  claim if result and (old garden).is_sound() { is_carried_out(move, old garden, garden) }
  claim if move is :ask_keza(_, _) { ends_no_clump(old garden, garden) }

  if not is_allowed(garden, move) { return false }
  match move {
    :choose(id) => choose(edit garden, id)
    :keep(id) => garden.family.keep(id)
    :mulch(id) => mulch(edit garden, id)
    :transplant(id, spot) => transplant(edit garden, id, spot)
    :ask_keza(clump, is_helped) => garden.clumps[clump].is_helped = is_helped
    :wait => garden.grow()
    :set_cut(id, week) => garden.family.set_cut(id, week - garden.stem(id).due)
    :top_up(id) => {
      kg = top_up_kg(garden, id) else panic("the move was allowed")
      garden.family.top_up(id, garden.week, kg)

      // Keza has nothing new to do, and the rest of the load stays just as it was weighed.
      return true
    }
  }

  garden.follow_mothers()
  spec unhelped = garden
  let_keza_work(edit garden)
  proof thinning_keeps_it_sound(unhelped, garden)
  true
}

// Claims can't make a call that edits, so they use this.
fn played(take garden: Garden, move: Move) -> Garden {
  _ = play(edit garden, move)
  garden
}

// The kilos that a top-up goes by are just those that One week would be short of.
pub proof fn one_week_is_short_of_the_missing_kilos(garden: Garden) {
  require 0 <= garden.week < rulebook.weeks_in_game
  claim if played(garden, :wait) returns next
      and market.loads(next.family.bunches, next.family.top_ups, next.week) returns loads {
    missing_kg(garden) == rulebook.full_load_kg - loads[garden.week].carried
  }
}

// Top up, followed by One week, always sends a full load.
pub proof fn a_top_up_fills_the_load(garden: Garden, id: Int) {
  require garden.is_sound() and 0 <= garden.week and is_allowed(garden, :top_up(id))
  claim if played(garden, :top_up(id)) returns topped
      and played(topped, :wait) returns next
      and market.loads(next.family.bunches, next.family.top_ups, next.week) returns loads {
    loads[garden.week].carried == rulebook.full_load_kg
  }

  // The week cuts the same bunches that the missing kilos were found from, and the hands add to
  // those.
  prove missing_kg(garden) returns _ and grown(garden) returns _

  if played(garden, :top_up(id)) returns topped
      and played(topped, :wait) returns next
      and grown(garden) returns plain {
    prove topped == Garden { ..garden, family: topped.family }
    prove grown(topped) returns _
    prove grown(Garden { ..garden, family: topped.family }) returns _
    a_top_up_spares_the_harvest(garden, topped.family, id)
    prove next.family.bunches == plain.family.bunches
    prove next.family.top_ups == topped.family.top_ups
    market.a_top_up_adds_to_its_load(
      plain.family.bunches,
      garden.family.top_ups,
      topped.family.top_ups,
      topped.family.top_ups[garden.family.top_ups.size],
      garden.week + 1,
    )
  }
}
