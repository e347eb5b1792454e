// Thinning a clump, by keeping some stems and mulching others.
import ./deciding { are_sisters, is_undecided, is_unsettled, undecided_sisters }
import ./garden { Garden }
import ./stem { Stem }

// All that has happened is that stems were kept, and that undecided ones were mulched. The stem
// `besides` may have been mulched even if it was settled.
spec fn thins(before: Garden, after: Garden, besides: Int?) -> Bool {
  after == Garden { ..before, soil: after.soil, family: after.family }
    and after.family.bunches == before.family.bunches
    and after.family.top_ups == before.family.top_ups
    and after.family.stems.size == before.family.stems.size
    and every id, stem in before.family.stems {
      now = after.family.stems[id]
      may_go = stem.is_living() and (id == besides or not before.is_settled(id))
      now == Stem {
        ..stem,
        is_kept: stem.is_kept or (stem.is_living() and now.is_kept),
        fate: now.fate,
      } and (now.fate == stem.fate or (may_go and now.fate == :mulched(before.week)))
    }
}

// The same, with no exception.
pub spec fn only_thins(before: Garden, after: Garden) -> Bool { thins(before, after, none) }

pub proof fn thinning_keeps_it_sound(before: Garden, after: Garden) {
  require only_thins(before, after)
  claim if before.is_sound() { after.is_sound() }
}

pub fn mulch(edit garden: Garden, id: Int) {
  garden.soil.add_mulch(garden.stem(id).spot, garden.stem(id).eaten)
  garden.family.mulch(id, garden.week)
}

// No stem has gone but some of `passed_over` and of their shoots, all in one clump.
pub spec fn takes_only(before: Garden, after: Garden, clump: Int, passed_over: [Int]) -> Bool {
  every id, stem in before.family.stems {
    after.family.stems.get(id)?.fate == stem.fate
      or (stem.clump == clump and any gone in passed_over { id == gone or stem.parent == gone })
  }
}

// A stem that's passed over goes with any undecided shoots of its own, or they'd need choosing
// next.
pub fn clear(edit garden: Garden, id: Int) {
  claim thins(old garden, garden, id)
  claim takes_only(old garden, garden, old garden.stem(id).clump, [id])

  for other in garden.family.living_in(garden.stem(id).clump) {
    invariant only_thins(old garden, garden)
    invariant takes_only(old garden, garden, old garden.stem(id).clump, [id])

    if garden.stem(other).parent == id and is_undecided(garden, other) { mulch(edit garden, other) }
  }

  mulch(edit garden, id)
}

pub spec fn mulches_sisters(before: Garden, after: Garden, id: Int) -> Bool {
  every other in 0..before.family.stems.size {
    if are_sisters(before, id, other) and is_unsettled(before, other) {
      after.family.stems.get(other)?.fate == :mulched(before.week)
    }
  }
}

pub fn choose(edit garden: Garden, id: Int) {
  claim only_thins(old garden, garden)
  claim garden.is_settled(id)
  claim mulches_sisters(old garden, garden, id)

  sisters = undecided_sisters(garden, id)
  for done, sister in sisters {
    invariant every gone in sisters[..done] {
      garden.family.stems[gone].fate == :mulched(garden.week)
    }

    clear(edit garden, sister)
  }

  garden.family.keep(id)
}
