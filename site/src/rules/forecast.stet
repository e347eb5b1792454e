// What the coming year holds, if nothing more is planted. It's found by playing a copy of the
// garden forward, with Keza making the choices that are still open.
import ./calendar
import ./family { Bunch }
import ./garden { Garden }
import ./market { Load }
import ./stem { harvest_age, moving_setback }
import ./tending

// No stem that's alive now is due later than this many weeks ahead.
pub const horizon = harvest_age + moving_setback + 1

// `bunches` are those of the stems that are sure to fruit. An undecided shoot's isn't counted, so
// the gaps in `loads` are the weeks that a choice can still fill. `loads` starts from week 0.
pub data Forecast { bunches: List<Bunch>, loads: List<Load> }

pub fn of(garden: Garden) -> Forecast {
  bunches = played_forward(garden).family.bunches.filter(bunch => {
    bunch.week >= garden.week
      and bunch.stem < garden.family.stems.size
      and not tending.is_undecided(garden, bunch.stem)
  })

  // The last bunch can take three market days to sell.
  end = min(garden.week + horizon + 2, calendar.last_week)
  Forecast { bunches, loads: market.loads(garden.family.bunches + bunches, end) }
}

fn played_forward(take garden: Garden) -> Garden {
  for _ in 0..horizon {
    tending.tend_all_like_keza(edit garden)
    garden.grow()
  }

  garden
}

pub fn Forecast.kg_of(self, stem: Int) -> Int? {
  @bunches.first_where(bunch => bunch.stem == stem).map(bunch => Int(bunch.kg))
}

// What would come of choosing one shoot.
pub data Prospect { stem: Int, kg: Int, forecast: Forecast, more_full_loads: Int, more_brewed: Int }

// It compares the market with this bunch and without it, and leaves all else the same.
pub fn prospect(take garden: Garden, stem: Int) -> Prospect {
  tending.choose(edit garden, stem)
  forecast = of(garden)
  others = garden.family.bunches + forecast.bunches.filter(bunch => bunch.stem != stem)
  without = market.totals(market.loads(others, forecast.loads.size))
  with_it = market.totals(forecast.loads)
  Prospect {
    stem,
    kg: forecast.kg_of(stem) else panic("a stem that's kept is sure to fruit"),
    forecast,
    more_full_loads: with_it.full - without.full,
    more_brewed: with_it.brewed - without.brewed,
  }
}
