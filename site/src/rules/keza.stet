// How Keza chooses in the clumps that she tends.
import ./deciding { candidates, is_undecided, is_waiting, is_young }
import ./garden { Garden }
import ./succession { can_carry_on, carries_on, ends_no_clump }
import ./thinning { clear, only_thins, takes_only }

fn on_best_ground(garden: Garden, clump: Int, shoots: [Int]) -> Int? {
  shoots.max_by(id => garden.ground(garden.stem(id).spot, clump).worth())
}

// Which of the waiting `shoots` she keeps. It's none if a settled stem is the successor already.
fn kezas_pick(garden: Garden, clump: Int, shoots: [Int]) -> Int? {
  claim if result is some(id) { shoots.has(id) }
  claim if any id in shoots { carries_on(garden, id) } {
    any id, stem in garden.family.stems {
      carries_on(garden, id) and (id == result or (stem.clump == clump and garden.is_settled(id)))
    }
  }

  settled = garden.family.living_in(clump)
    .filter(id => is_young(garden, id) and not is_undecided(garden, id))
  if settled.any(id => can_carry_on(garden, id)) { return none }
  able = shoots.filter(id => can_carry_on(garden, id))
  if not able.is_empty() { return on_best_ground(garden, clump, able) }

  // The clump will end whatever she does, so any one stem will do for its last bunch.
  if settled.is_empty() { on_best_ground(garden, clump, shoots) } else { none }
}

// A stem that's settled or waiting, and isn't passed over, keeps its shoots too. And a shoot that
// goes with its parent had a parent that could carry on. So it's enough to spare one such stem.
proof fn passing_over_ends_no_clump(before: Garden, after: Garden, clump: Int, passed_over: [Int]) {
  spec stems = before.family.stems

  require only_thins(before, after) and takes_only(before, after, clump, passed_over)
  require every gone in passed_over { is_waiting(before, gone) and stems[gone].clump == clump }
  require if any gone in passed_over { carries_on(before, gone) } {
    any heir, stem in stems {
      stem.clump == clump
        and carries_on(before, heir)
        and (before.is_settled(heir) or is_waiting(before, heir))
        and not passed_over.has(heir)
    }
  }

  claim ends_no_clump(before, after)
}

// Keza leaves each clump one successor that can carry it on, and picks the shoot on the best
// ground. She never looks at the calendar, and never plants.
pub fn tend_like_keza(edit garden: Garden, clump: Int) {
  claim only_thins(old garden, garden)
  claim ends_no_clump(old garden, garden)

  shoots = candidates(garden, clump)
  if shoots.is_empty() { return }
  pick = kezas_pick(garden, clump, shoots)
  passed_over = shoots.filter(id => id != pick)
  for id in passed_over {
    invariant only_thins(old garden, garden) and takes_only(old garden, garden, clump, passed_over)

    clear(edit garden, id)
  }

  if pick is some(id) { garden.family.keep(id) }
  proof passing_over_ends_no_clump(old garden, garden, clump, passed_over)
}

pub fn let_keza_work(edit garden: Garden) {
  claim only_thins(old garden, garden)
  claim ends_no_clump(old garden, garden)

  for clump in garden.living_clumps() {
    if garden.clumps[clump].is_helped { tend_like_keza(edit garden, clump) }
  }
}

// She tends every clump, whether or not it was given to her, as in the opening and the forecast.
pub fn tend_all_like_keza(edit garden: Garden) {
  claim only_thins(old garden, garden)
  claim ends_no_clump(old garden, garden)

  for clump in garden.living_clumps() { tend_like_keza(edit garden, clump) }
}
