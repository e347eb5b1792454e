// What the coming year holds, if nothing more is planted. It's found by playing a copy of the
// garden forward, with Keza making the choices that are still open.
import ./calendar
import ./deciding
import ./family { Bunch }
import ./garden { Garden }
import ./keza
import ./market { Load }
import ./stem { harvest_age, moving_setback }
import ./tending
import ./thinning

// No stem that's alive now is cut later than this many weeks ahead.
pub const horizon = harvest_age + moving_setback + 1

// `bunches` are those of the stems that are sure to fruit. An undecided shoot's isn't counted, so
// the gaps in `loads` are the weeks that a choice can still fill. `loads` starts from week 0.
pub data Forecast { bunches: List<Bunch>, loads: List<Load> }

pub fn of(garden: Garden) -> Forecast {
  claim every id in 0..garden.family.stems.size {
    if garden.is_sound() and garden.is_settled(id) {
      result.has_bunch(id, garden.stem(id).cut_week())
    }
  }

  bunches = played_forward(garden).family.bunches.filter(bunch => {
    bunch.week >= garden.week
      and bunch.stem < garden.family.stems.size
      and not deciding.is_undecided(garden, bunch.stem)
  })

  // The last bunch can take three market days to sell.
  end = min(garden.week + horizon + 2, calendar.last_week)
  loads = market.loads(garden.family.bunches + bunches, garden.family.top_ups, end)
  Forecast { bunches, loads }
}

spec fn Forecast.has_bunch(self, stem: Int, week: Int) -> Bool {
  any bunch in @bunches { bunch.stem == stem and bunch.week == week }
}

// How many weeks it takes until every settled stem has been cut.
fn weeks_to_last_cut(garden: Garden) -> Int {
  claim result >= 0
  claim every id, stem in garden.family.stems {
    if garden.is_settled(id) { stem.cut_week() < garden.week + result }
  }

  var weeks = 0
  for id, stem in garden.family.stems {
    if stem.is_living() and not deciding.is_undecided(garden, id) {
      weeks = max(weeks, stem.cut_week() + 1 - garden.week)
    }
  }

  weeks
}

// Every settled stem is harvested in the week of its cut. No later bunch is counted, so it stops
// there.
fn played_forward(take garden: Garden) -> Garden {
  spec start = old garden
  claim start.family.stems.size <= result.family.stems.size
  claim every id, stem in start.family.stems {
    if start.is_sound() and start.is_settled(id) {
      result.family.stems[id].fate == :harvested(stem.cut_week())
    }
  }

  for weeks in 0..weeks_to_last_cut(garden) {
    invariant garden.week == start.week + weeks
    invariant every id, stem in start.family.stems {
      if start.is_sound() and start.is_settled(id) {
        if stem.cut_week() < garden.week {
          garden.family.stems[id].fate == :harvested(stem.cut_week())
        } else {
          garden.is_settled(id) and garden.family.stems[id].cut_week() == stem.cut_week()
        }
      }
    }

    keza.tend_all_like_keza(edit garden)
    garden.grow()
  }

  garden
}

pub fn Forecast.kg_of(self, stem: Int) -> Int? {
  claim (result is not none) == any bunch in @bunches { bunch.stem == stem }

  @bunches.first_where(bunch => bunch.stem == stem).map(bunch => Int(bunch.kg))
}

// What would come of choosing one shoot, changing one cut or topping up from one bunch. Each gain
// is less what that would take from the other loads, so it can be negative.
pub data Prospect {
  stem: Int,
  kg: Int,
  forecast: Forecast,
  more_full_loads: Int,
  more_carried: Int,
  more_brewed: Int,
}

// `current` is the forecast of the garden as it stands, which all of its prospects share.
pub fn prospect(take garden: Garden, stem: Int, current: Forecast) -> Prospect {
  claim if garden.is_sound() {
    result.forecast.has_bunch(stem, garden.stem(stem).cut_week())
  }

  thinning.choose(edit garden, stem)
  proof thinning.thinning_keeps_it_sound(old garden, garden)
  compared(garden, stem, current)
}

pub fn cut_prospect(take garden: Garden, stem: Int, week: Int, current: Forecast) -> Prospect {
  require tending.is_allowed(garden, :set_cut(stem, week))
  claim result.stem == stem
  claim if garden.is_sound() { result.forecast.has_bunch(stem, week) }

  _ = tending.play(edit garden, :set_cut(stem, week))
  compared(garden, stem, current)
}

// One prospect for each stem whose cut could be changed to `week`. The greatest gain in full loads
// comes first, then the heavier bunch, then the elder stem.
pub fn cuts_for(garden: Garden, week: Int, current: Forecast) -> List<Prospect> {
  claim every cut in result { tending.is_allowed(garden, :set_cut(cut.stem, week)) }
  claim every id in 0..garden.family.stems.size {
    if tending.is_allowed(garden, :set_cut(id, week)) {
      any cut in result { cut.stem == id }
    }
  }

  garden.stem_ids()
    .filter(id => tending.is_allowed(garden, :set_cut(id, week)))
    .map(id => cut_prospect(garden, id, week, current))
    .sorted_by(it => (-it.more_full_loads, -it.kg, it.stem))
}

// One prospect for each stem that offers a top-up. Its `kg` is what would be left for the cut.
pub fn offered_top_ups(garden: Garden, current: Forecast) -> List<Prospect> {
  claim every top_up in result { tending.is_allowed(garden, :top_up(top_up.stem)) }
  claim every id in 0..garden.family.stems.size {
    if tending.is_allowed(garden, :top_up(id)) {
      any top_up in result { top_up.stem == id }
    }
  }

  garden.stem_ids()
    .filter(id => tending.is_allowed(garden, :top_up(id)))
    .map(id => top_up_prospect(garden, id, current))
}

fn top_up_prospect(take garden: Garden, stem: Int, current: Forecast) -> Prospect {
  proved require tending.is_allowed(garden, :top_up(stem))
  claim result.stem == stem

  _ = tending.play(edit garden, :top_up(stem))
  var found = compared(garden, stem, current)

  // This week's load is gained even if the forecast had it full, by counting on Keza's thinning.
  if current.loads[garden.week].is_full() { found.more_full_loads += 1 }
  found
}

// `garden` has had the change made, which leaves `stem` settled.
fn compared(garden: Garden, stem: Int, current: Forecast) -> Prospect {
  proved require if garden.is_sound() { garden.is_settled(stem) }
  claim result.stem == stem
  claim if garden.is_sound() {
    result.forecast.has_bunch(stem, garden.stem(stem).cut_week())
  }

  forecast = of(garden)

  // So the panic below is never reached in a game.
  prove if garden.is_sound() { forecast.kg_of(stem) is not none }
  (before, after) = (market.totals(current.loads), market.totals(forecast.loads))
  Prospect {
    stem,
    kg: forecast.kg_of(stem) else panic("a stem that's settled is sure to fruit"),
    forecast,
    more_full_loads: after.full - before.full,
    more_carried: after.carried - before.carried,
    more_brewed: after.brewed - before.brewed,
  }
}
