// The weekly ride to market. Bunches are split into hands and wait in the shed, where they last for
// three market days, or longer if they were cut green. A top-up's hands last for three. What's
// still there after that goes into banana beer.
import ./family { Bunch, TopUp }

pub const full_load_kg = 25

// How many more market days fruit keeps for, after that of its cut.
const usual_spare_days = 2

fn spare_days(bunch: Bunch) -> Int { usual_spare_days + max(-bunch.weeks_late, 0) / 2 }

// A bunch that's cut six weeks early keeps for this many.
const longest_keeping = 6

// The kilos in the shed, by their last market day. The first lot's is the very next.
pub data Shed { lots: [Int; longest_keeping] = [0; longest_keeping] } where lots.all(kg => kg >= 0)

pub fn Shed.kg(self) -> Int { @lots.sum() }

// One market day: what that week's bunches and top-ups gave, what the bicycle took, what was too
// ripe to keep, and what was left afterward.
pub data Load { cut: Int, topped_up: Int, carried: Int, brewed: Int, shed: Shed }

pub fn Load.is_full(self) -> Bool { @carried == full_load_kg }

// The fruit whose last day is soonest is loaded first. `stock` includes `cut` and `topped_up`.
fn load_bicycle(stock: Shed, cut: Int, topped_up: Int) -> Load {
  claim result.cut == cut and result.topped_up == topped_up
  claim result.carried == min(stock.kg(), full_load_kg)
  claim result.brewed == max(stock.lots[0] - full_load_kg, 0)
  claim result.carried + result.brewed + result.shed.kg() == stock.kg()
  claim result.shed.lots[longest_keeping - 1] == 0
  claim every day in 1..longest_keeping {
    result.shed.lots[day - 1]
      == stock.lots[day] - min(stock.lots[day], max(25 - stock.lots[..day].sum(), 0))
  }

  var left = stock.lots, carried = 0
  for edit kg in left {
    taken = min(kg, full_load_kg - carried)
    kg -= taken
    carried += taken
  }

  shed = Shed { lots: [left[1], left[2], left[3], left[4], left[5], 0] }
  Load { cut, topped_up, carried, brewed: left[0], shed }
}

// What claims call a bunch's last market day.
spec fn last_day(bunch: Bunch) -> Int {
  bunch.week + match bunch.weeks_late {
    -6 => 5
    -5 | -4 => 4
    -3 | -2 => 3
    else => 2
  }
}

// The kilos of the bunches that have been cut by `week`, and whose last market day is `day`.
spec fn bunch_kg_lasting_until(bunches: [Bunch], week: Int, day: Int) -> Int {
  bunches.sum(bunch => if bunch.week <= week and last_day(bunch) == day {
    Int(bunch.kg)
  } else {
    0
  })
}

// The same for all the fruit. A top-up's last day is two weeks after it's taken.
spec fn kg_lasting_until(bunches: [Bunch], top_ups: [TopUp], week: Int, day: Int) -> Int {
  bunch_kg_lasting_until(bunches, week, day)
    + if day - 2 <= week { kg_topped_up_in(top_ups, day - 2) } else { 0 }
}

spec fn kg_topped_up_in(top_ups: [TopUp], week: Int) -> Int {
  top_ups.sum(top_up => if top_up.week == week { Int(top_up.kg) } else { 0 })
}

spec fn kg_cut_in(bunches: [Bunch], week: Int) -> Int {
  bunches.sum(bunch => if bunch.week == week { Int(bunch.kg) } else { 0 })
}

// The shed, once the bunches that are cut in `week` have been put in it.
fn stocked(take shed: Shed, bunches: [Bunch], week: Int) -> Shed {
  claim result.kg() == old shed.kg() + kg_cut_in(bunches, week)
  claim every at, kg in result.lots {
    kg - (old shed).lots[at]
      == bunch_kg_lasting_until(bunches, week, week + at)
        - bunch_kg_lasting_until(bunches, week - 1, week + at)
  }

  for bunch in bunches {
    if bunch.week == week { shed.lots[spare_days(bunch)] += bunch.kg }
  }

  shed
}

// The load of one week, from the shed that the week before left.
fn market_day(shed: Shed, bunches: [Bunch], week: Int, topped_up: Int) -> Load {
  proved require topped_up >= 0
  spec in_stock = shed.lots.sum() + kg_cut_in(bunches, week) + topped_up
  claim result.cut == kg_cut_in(bunches, week) and result.topped_up == topped_up
  claim result.carried == min(in_stock, full_load_kg)
  claim result.carried + result.brewed + result.shed.lots.sum() == in_stock

  var stock = stocked(shed, bunches, week)
  cut = stock.kg() - shed.kg()
  stock.lots[usual_spare_days] += topped_up
  load_bicycle(stock, cut, topped_up)
}

// The load of each week, from week 0 up to `end`.
pub fn loads(bunches: [Bunch], top_ups: [TopUp], end: Size) -> List<Load> {
  claim result.size == end
  claim every week, load in result {
    load.cut == bunches.sum(bunch => if bunch.week == week { Int(bunch.kg) } else { 0 })
      and load.topped_up == kg_topped_up_in(top_ups, week)
  }

  // The bicycle is never overloaded, and never goes short while there's fruit in the shed.
  claim every load in result {
    0 <= load.carried <= full_load_kg and (load.carried == full_load_kg or load.shed.kg() == 0)
  }

  // Every kilo that was cut has been carried or brewed, or is still in the shed.
  claim result.sum(load => load.cut + load.topped_up)
    == result.sum(load => load.carried + load.brewed) + (result.last()?.shed.lots.sum() else 0)

  // Only fruit whose last day it is gets brewed, and the shed has none whose last day has gone, so
  // none of that is ever carried.
  claim every week, load in result {
    load.brewed <= kg_lasting_until(bunches, top_ups, week, week)
      and every at, kg in load.shed.lots {
        kg <= kg_lasting_until(bunches, top_ups, week, week + 1 + at)
      }
  }

  claim every week in 0..end { follows_on(result, bunches, week) }

  var days = List<Load>(), shed = Shed {}
  for week in 0..end {
    invariant days.sum(load => load.cut + load.topped_up)
      == days.sum(load => load.carried + load.brewed) + shed.lots.sum()
    invariant shed == (days.last()?.shed else Shed {})

    // Each lot holds only fruit that has that lot's last day.
    invariant every at, kg in shed.lots {
      kg <= kg_lasting_until(bunches, top_ups, week - 1, week + at)
    }

    topped_up = top_ups.sum(top_up => if top_up.week == week { Int(top_up.kg) } else { 0 })
    load = market_day(shed, bunches, week, topped_up)
    shed = load.shed
    days.push(load)
  }

  days
}

// A week's load comes from the shed that the week before left, and from that week's fruit alone.
spec fn follows_on(days: [Load], bunches: [Bunch], week: Int) -> Bool {
  0 <= week < days.size
    and days[week].topped_up >= 0
    and market_day(shed_before(days, week), bunches, week, days[week].topped_up) returns _
    and market_day(shed_before(days, week), bunches, week, days[week].topped_up) == days[week]
}

spec fn shed_before(days: [Load], week: Int) -> Shed {
  if week <= 0 or week > days.size { Shed {} } else { days[week - 1].shed }
}

// A top-up adds its kilos to its own week's load, as far as there's room.
pub proof fn a_top_up_adds_to_its_load(
  bunches: [Bunch],
  fewer: [TopUp],
  more: [TopUp],
  top_up: TopUp,
  end: Size,
) {
  require more == fewer + [top_up] and top_up.week == end - 1 and end > 0
  claim if loads(bunches, fewer, end) returns before and loads(bunches, more, end) returns after {
    after[end - 1].carried == min(before[end - 1].carried + top_up.kg, full_load_kg)
  }

  if loads(bunches, fewer, end) returns before and loads(bunches, more, end) returns after {
    sheds_agree(bunches, before, after, end - 1)
    prove follows_on(before, bunches, end - 1) and follows_on(after, bunches, end - 1)
    prove after[end - 1].topped_up == before[end - 1].topped_up + top_up.kg
  }
}

proof fn sheds_agree(bunches: [Bunch], one: [Load], other: [Load], end: Int) {
  require 0 <= end <= one.size and end <= other.size
  require every week in 0..end {
    one[week].topped_up == other[week].topped_up
      and follows_on(one, bunches, week)
      and follows_on(other, bunches, week)
  }

  claim shed_before(one, end) == shed_before(other, end)

  if end > 0 { sheds_agree(bunches, one, other, end - 1) }
}

pub data Totals { weeks: Int, full: Int, carried: Int, brewed: Int }

pub fn totals(days: [Load]) -> Totals {
  // Only a load of the whole 25 kg scores.
  claim result.weeks == days.size and result.full == days.count(load => load.carried == 25)

  Totals {
    weeks: days.size,
    full: days.count(load => load.is_full()),
    carried: days.sum(load => load.carried),
    brewed: days.sum(load => load.brewed),
  }
}
