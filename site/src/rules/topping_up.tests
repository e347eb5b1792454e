import random
import ./helpers { far_off, middle }
import ./opening
import ./tending { Move, play }

// What the bicycle takes if One week is pressed.
fn sent_by_one_week(take garden: Garden) -> Int {
  expect play(edit garden, :wait)
  family = garden.family
  market.loads(family.bunches, family.top_ups, garden.week)[garden.week - 1].carried
}

// README.md's weight for a bunch that's cut in `week`, from what its stem has eaten so far.
fn weighed(stem: Stem, week: Int) -> Int {
  size = (stem.eaten - stem.eaten_late) / 1_000_000
  max(max(size - 14, size / 4).clamp(1, 56) * (100 - 3 * (week - stem.due).abs()) / 100, 1)
}

// One garden makes all the same moves as the other, except for the top-ups. Thickets have small
// bunches, and a stem that's given a top-up often has its week changed, or gives another.
test "a top-up fills the load, comes off its own bunch, and changes nothing else" (seed: Int) {
  set_time_limit(120s)
  var garden = opening.open(seed), plain = copy garden, rng = random.new(seed)
  var taken = Map<Int, Int>()
  for week in 0..80 {
    for _ in 0..3 {
      living = garden.stem_ids().filter(id => garden.stem(id).is_living())
      near = living.filter(id => garden.stem(id).due <= week + 7)
      if near.is_empty() { break }
      id = near[rng.below(near.size)]
      (stem, missing) = (copy garden.stem(id), 25 - sent_by_one_week(garden))
      is_listed = stem.due - 6 <= week and stem.cut_week() != week
      lightest = min(weighed(stem, week), weighed(stem, stem.due + 4))
      is_offered = is_listed and 1 <= missing <= 10 and lightest - (taken.get(id) else 0) > missing
      expect play(edit garden, :top_up(id)) == is_offered
      if is_offered {
        taken.get_or_insert(id, 0) += missing
        expect sent_by_one_week(garden) == 25
      }

      move: Move = match rng.below(8) {
        0 => :ask_keza(stem.clump, rng.below(2) == 0)
        1 => :mulch(living[rng.below(living.size)])
        else => :set_cut(id, week + rng.below(6))
      }

      expect play(edit garden, move) == play(edit plain, move)
    }

    expect play(edit garden, :wait) and play(edit plain, :wait)
  }

  expect garden.family.stems.map(stem => Stem { ..stem, taken_kg: 0 }) == plain.family.stems
  expect garden.soil == plain.soil and garden.clumps == plain.clumps
  expect garden.family.bunches.map(it => (it.stem, it.week, it.kg + (taken.get(it.stem) else 0)))
    == plain.family.bunches.map(it => (it.stem, it.week, Int(it.kg)))
}

// Stem 0 is cut this week, and leaves the load 10 kg short. Stem 1 hangs at `kg`, and is ripe in
// `weeks`.
fn ten_short(kg: Int, weeks: Int) -> Garden {
  var garden = Garden { ..Garden(1, 0, [middle, far_off]), family: family.Family() }
  garden.family.plant_founder(0, middle, -53)
  garden.family.plant_founder(1, far_off, weeks - 52)
  garden.family.feed(0, -1, 30_000_000)
  garden.family.feed(1, -1, (kg + 14) * 1_000_000)
  garden.family.set_cut(0, 1)
  expect missing_kg(garden) == 10
  garden
}

test "a bunch gives a top-up only if it would have a kilo left at its lightest" {
  // Six weeks early, 14 kg come to 11. Four weeks late, so do 13.
  (least, weeks) = each((14, 6), (13, 1))
  expect top_up_kg(ten_short(least - 1, weeks), 1) is none
  for cut in cut_weeks(ten_short(least, weeks), 1) {
    var garden = ten_short(least, weeks)
    expect play(edit garden, :top_up(1))
    _ = play(edit garden, :set_cut(1, cut))
    for _ in 0..=cut { expect play(edit garden, :wait) }
    expect garden.family.bunches[1].kg + 10 == weighed(garden.stem(1), cut)
  }
}

test "no top-up comes from this week's own bunch, one that's out of reach, or a stem that isn't" {
  before = ten_short(40, 7)
  var garden = copy before
  expect not play(edit garden, :top_up(each(0, 1, -1, 99))) and garden == before
}

test "a second top-up allows for the first, in the load and in the bunch" {
  (kg, is_offered) = each((13, true), (12, false))
  var garden = ten_short(kg, 3)
  garden.family.top_up(1, 0, 4)
  expect missing_kg(garden) == 6 and play(edit garden, :top_up(1)) == is_offered
  expect not play(edit garden, :top_up(1))
}
