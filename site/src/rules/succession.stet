// Which stems can carry on their clump, and which of those are heirs.
import ./deciding { are_sisters, candidates, is_undecided, is_young, is_younger_than }
import ./garden { Garden, shoots_per_stem }
import ./rulebook

// What claims call a stem that can carry on its clump: it hasn't flowered, and it has had fewer
// than three shoots or has one alive in that clump.
pub spec fn carries_on(garden: Garden, id: Int) -> Bool {
  stems = garden.family.stems
  is_younger_than(garden, id, rulebook.flowering_age)
    and (stems[id].shoot_count < rulebook.shoots_per_stem
      or any shoot in stems { shoot.parent == id and shoot.lives_in(stems[id].clump) })
}

pub fn can_carry_on(garden: Garden, id: Int) -> Bool {
  claim result == carries_on(garden, id)

  if not is_young(garden, id) { return false }
  stem = garden.stem(id)
  stem.shoot_count < shoots_per_stem
    or garden.family.stems.any(shoot => shoot.parent == id and shoot.lives_in(stem.clump))
}

spec fn is_heir(garden: Garden, id: Int, waiting: [Int]) -> Bool {
  garden.is_settled(id)
    and carries_on(garden, id)
    and waiting.size > 0
    and every shoot in waiting { are_sisters(garden, id, shoot) }
}

// The settled sisters of a clump's waiting shoots that can carry it on. A thicket has none, since
// its waiting shoots have several parents.
pub fn heirs(garden: Garden, clump: Int) -> List<Int> {
  claim every id in result { is_heir(garden, id, candidates(garden, clump)) }
  claim every id in garden.family.living_in(clump) {
    if is_heir(garden, id, candidates(garden, clump)) { result.has(id) }
  }

  shoots = candidates(garden, clump)
  first = shoots.first() else return []
  parent = garden.stem(first).parent
  if shoots.any(id => garden.stem(id).parent != parent) { return [] }
  garden.family.living_in(clump).filter(id => {
    garden.stem(id).parent == parent and not is_undecided(garden, id) and can_carry_on(garden, id)
  })
}

spec fn has_future(garden: Garden, clump: Int) -> Bool {
  any id, stem in garden.family.stems { stem.clump == clump and carries_on(garden, id) }
}

// No clump has lost its last stem that can carry it on.
pub spec fn ends_no_clump(before: Garden, after: Garden) -> Bool {
  every clump: Int {
    if has_future(before, clump) { has_future(after, clump) }
  }
}
