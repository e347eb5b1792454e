// The weekly ride to market. Bunches are split into hands and wait in the shed, where they last for
// three market days. What's still there after that goes into banana beer.
import ./family { Bunch }

pub const full_load_kg = 25

// The kilos in the shed, by how many market days they've missed.
pub data Shed { missed_one: Int = 0, missed_two: Int = 0 } where missed_one >= 0 and missed_two >= 0

pub fn Shed.kg(self) -> Int { @missed_one + @missed_two }

// One market day: what was cut that week, what the bicycle took, what was too ripe to keep, and
// what was left afterward.
pub data Load { cut: Int, carried: Int, brewed: Int, shed: Shed }

pub fn Load.is_full(self) -> Bool { @carried == full_load_kg }

// The ripest fruit is loaded first.
fn load_bicycle(shed: Shed, cut: Int) -> Load {
  require cut >= 0
  claim result.cut == cut and result.carried == min(shed.kg() + cut, full_load_kg)
  claim result.brewed == max(shed.missed_two - full_load_kg, 0)
  claim result.carried + result.brewed + result.shed.kg() == shed.kg() + cut

  ripest = min(shed.missed_two, full_load_kg)
  riper = min(shed.missed_one, full_load_kg - ripest)
  fresh = min(cut, full_load_kg - ripest - riper)
  Load {
    cut,
    carried: ripest + riper + fresh,
    brewed: shed.missed_two - ripest,
    shed: Shed { missed_one: cut - fresh, missed_two: shed.missed_one - riper },
  }
}

// The load of each week, from week 0 up to `end`.
pub fn loads(bunches: [Bunch], end: Size) -> List<Load> {
  claim result.size == end
  claim every week, load in result {
    load.cut == bunches.sum(bunch => if bunch.week == week { Int(bunch.kg) } else { 0 })
  }

  // The bicycle is never overloaded, and never goes short while there's fruit in the shed.
  claim every load in result {
    0 <= load.carried <= full_load_kg and (load.carried == full_load_kg or load.shed.kg() == 0)
  }

  // Every kilo that was cut has been carried or brewed, or is still in the shed.
  claim result.sum(load => load.cut)
    == result.sum(load => load.carried + load.brewed) + (result.last()?.shed.kg() else 0)

  var days = List<Load>(), shed = Shed {}
  for week in 0..end {
    load =
      load_bicycle(shed, bunches.sum(bunch => if bunch.week == week { Int(bunch.kg) } else { 0 }))
    shed = load.shed
    days.push(load)
  }

  days
}

pub data Totals { weeks: Int, full: Int, carried: Int, brewed: Int }

pub fn totals(days: [Load]) -> Totals {
  // Only a load of the whole 25 kg scores.
  claim result.weeks == days.size and result.full == days.count(load => load.carried == 25)

  Totals {
    weeks: days.size,
    full: days.count(load => load.is_full()),
    carried: days.sum(load => load.carried),
    brewed: days.sum(load => load.brewed),
  }
}
