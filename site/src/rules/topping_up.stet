// Topping up this week's load from a bunch that goes on hanging. tending.stet proves that a top-up
// and a week's wait then send a full load.
import ./family { TopUp, TopUpKg }
import ./garden { Garden, grown }
import ./harvesting { can_set_cut, cut_weeks, is_offered }
import ./market
import ./rulebook
import ./stem { Stem }

// What this week's load would be short of, if the week were played now. The forecast can't tell,
// since it counts on Keza to thin every clump first.
pub fn missing_kg(garden: Garden) -> Int {
  loads = market.loads(grown(garden).family.bunches, garden.family.top_ups, garden.week + 1)
  market.full_load_kg - loads[garden.week].carried
}

// Whether a bunch would still have a kilo left, in whichever week it's cut. It doesn't count on
// food that's yet to come, which a new neighbor could take.
fn can_spare(garden: Garden, id: Int, kg: TopUpKg) -> Bool {
  proved require is_offered(garden, id, garden.week)
  claim result == garden.stem(id).covers(garden.stem(id).taken_kg + kg, garden.week)

  stem = garden.stem(id)
  cut_weeks(garden, id).all(week => {
    Stem { ..stem, weeks_late: week - stem.due }.bunch_kg() > stem.taken_kg + kg
  })
}

// What a top-up from a stem would take. It's none if the stem offers none.
pub fn top_up_kg(garden: Garden, id: Int) -> TopUpKg? {
  if not can_set_cut(garden, id, garden.week) { return none }
  kg = try TopUpKg.of(missing_kg(garden))
  if can_spare(garden, id, kg) { kg } else { none }
}

// All that has happened is that `kg` have been taken from one stem.
pub spec fn is_topped_up(before: Garden, after: Garden, id: Int, kg: Int) -> Bool {
  stems = before.family.stems
  0 <= id < stems.size
    and 1 <= kg <= rulebook.most_top_up_kg
    and after == Garden { ..before, family: after.family }
    and after.family.bunches == before.family.bunches
    and after.family.top_ups == before.family.top_ups + [TopUp { stem: id, week: before.week, kg }]
    and family.changes_only(stems, after.family.stems, id, Stem {
      ..stems[id],
      taken_kg: stems[id].taken_kg + kg,
    })
}
