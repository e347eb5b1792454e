// The life of one stem. Its age sets the week that its bunch is ripe, and what it eats sets the
// weight.
import ./food { Appetite, max_appetite, milligrams_per_kg, min_appetite }
import ./plot { Spot }
import ./rulebook

// These ages are in weeks.
pub const grown_age = 16
pub const flowering_age = 32
pub const harvest_age = 52

// A shoot that's moved stands still for this many weeks.
pub const moving_setback = 6

// A stem spends this much on its own trunk and leaves. That's why two thin stems bear less than
// one stout one, except near a bunch's least and greatest weights.
pub const trunk_kg = 14
pub const max_bunch_kg = 56

pub type BunchKg = Int where 1 <= it <= max_bunch_kg

// A bunch can be cut this many weeks before or after it's ripe, and loses some weight for each.
pub const most_weeks_early = 6
pub const most_weeks_late = 4
const percent_lost_a_week = 3

// It's negative for a bunch that's cut green.
pub type WeeksLate = Int where -most_weeks_early <= it <= most_weeks_late

pub table Stage | label: Str | hunger: Int {
  shoot         | "Shoot"    | 2
  growing       | "Growing"  | 3
  fruiting      | "Fruiting" | 4
}

pub type Fate = living | harvested(week: Int) | mulched(week: Int)

pub data Stem {
  parent: Int?,  // Only the stems that founded the garden have none.
  clump: Int,
  spot: Spot,
  sprouted: Int,
  due: Int,  // Its ripe week.
  weeks_late: WeeksLate = 0,
  eaten: Int = 0,
  eaten_late: Int = 0,  // The part of that which came after its ripe week.
  taken_kg: Int = 0,    // What's been sliced off its bunch for top-ups.
  shoot_count: Int = 0,
  is_kept: Bool = false,
  fate: Fate = :living,
} where 0 <= eaten_late <= eaten and taken_kg >= 0

pub fn Stem.is_living(self) -> Bool { @fate is :living }

pub fn Stem.lives_in(self, clump: Int) -> Bool { @clump == clump and @is_living() }

// How many weeks it has grown for, which leaves out the setback from a move.
pub fn Stem.age(self, week: Int) -> Int { week - (@due - harvest_age) }

pub fn Stem.flowering_week(self) -> Int { @due - harvest_age + flowering_age }

pub fn Stem.cut_week(self) -> Int { @due + @weeks_late }

pub fn Stem.stage(self, week: Int) -> Stage {
  age = @age(week)
  if age < grown_age { :shoot } else if age < flowering_age { :growing } else { :fruiting }
}

pub fn Stem.size_kg(self) -> Int { @eaten / milligrams_per_kg }

// Even a new shoot pulls as if it weighed 8 kg, and no stem as if it weighed over 100.
pub fn Stem.appetite(self, week: Int) -> Appetite {
  claim result == @exact_appetite(week)

  @stage(week).hunger * min(8 + @size_kg(), 100)
}

// The same rule, for the claims that add appetites up. It can't overflow, whatever the week.
pub spec fn Stem.exact_appetite(self, week: Int) -> Int {
  claim min_appetite <= result <= max_appetite

  age = rulebook.ripe_age - (@due - week)
  hunger = if age >= rulebook.flowering_age {
    rulebook.fruiting_hunger
  } else if age >= rulebook.grown_age {
    rulebook.growing_hunger
  } else {
    rulebook.shoot_hunger
  }

  hunger * min(rulebook.appetite_extra_kg + @eaten / milligrams_per_kg, rulebook.appetite_most_kg)
}

// The bunch as it hangs, which stops filling once it's ripe. Even a starved stem puts a quarter of
// its food into fruit.
pub fn Stem.hanging_kg(self) -> BunchKg {
  kg = (@eaten - @eaten_late) / milligrams_per_kg
  max(kg - trunk_kg, kg / 4).clamp(1, max_bunch_kg)
}

pub fn Stem.bunch_kg(self) -> BunchKg {
  claim result
    == max(@hanging_kg() * (100 - rulebook.percent_lost_a_week * @weeks_late.abs()) / 100, 1)

  // Cutting early or late never adds to the bunch, and never takes more than a fifth and a kilo.
  claim @hanging_kg() * 4 / 5 <= result <= @hanging_kg()
  claim if @weeks_late == 0 { result == @hanging_kg() }

  max(@hanging_kg() * (100 - percent_lost_a_week * @weeks_late.abs()) / 100, 1)
}

// What its cut gives, which is the whole bunch less the top-ups.
pub fn Stem.left_kg(self) -> BunchKg { @bunch_kg() - @taken_kg }

// Whether `kg` can be taken from its bunch and still leave a kilo, in whichever week it's cut from
// `week` on. No week after the last market is offered, but for the ripe one.
pub spec fn Stem.covers(self, kg: Int, week: Int) -> Bool {
  every late in -rulebook.most_weeks_early..=rulebook.most_weeks_late {
    if week <= @due + late and (@due + late < rulebook.weeks_in_game or late == 0) {
      (kg + 1) * 100 <= @hanging_kg() * (100 - rulebook.percent_lost_a_week * late.abs())
    }
  }
}

// A stem that's as large and as far along as another is at least as hungry. It's hungrier if it's
// at a later stage, or is a kilo heavier and under the limit.
pub proof fn appetite_follows_size_and_stage(small: Stem, large: Stem, week: Int) {
  require small.eaten <= large.eaten and small.due >= large.due
  claim small.appetite(week) <= large.appetite(week)

  spec limit_kg = rulebook.appetite_most_kg - rulebook.appetite_extra_kg
  claim if small.stage(week) != large.stage(week) or small.size_kg() < large.size_kg() <= limit_kg {
    small.appetite(week) < large.appetite(week)
  }
}
