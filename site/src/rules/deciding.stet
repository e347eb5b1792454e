// Which stems are still to be decided, and when it's time to choose among them.
import ./garden { Garden }
import ./rulebook

// Whether a stem is alive, and has grown for fewer than so many weeks.
pub spec fn is_younger_than(garden: Garden, id: Int, weeks: Int) -> Bool {
  0 <= id < garden.family.stems.size
    and garden.family.stems[id].is_living()
    and garden.week - (garden.family.stems[id].due - rulebook.ripe_age) < weeks
}

// Whether a stem is alive and has yet to flower.
pub fn is_young(garden: Garden, id: Int) -> Bool {
  0 <= id < garden.family.stems.size
    and garden.stem(id).is_living()
    and garden.stem(id).stage(garden.week) != :fruiting
}

pub fn is_mother(garden: Garden, id: Int) -> Bool { garden.mother_of(garden.stem(id).clump) == id }

// What claims call an undecided stem.
pub spec fn is_unsettled(garden: Garden, id: Int) -> Bool {
  0 <= id < garden.family.stems.size
    and garden.family.stems[id].is_living()
    and not garden.is_settled(id)
}

// A stem is undecided until it's kept, or has made its own place by flowering or leading its clump.
pub fn is_undecided(garden: Garden, id: Int) -> Bool {
  claim result == is_unsettled(garden, id)

  is_young(garden, id) and not garden.stem(id).is_kept and not is_mother(garden, id)
}

// What claims call a waiting shoot: an undecided one whose parent has flowered or gone.
pub spec fn is_waiting(garden: Garden, id: Int) -> Bool {
  is_unsettled(garden, id)
    and garden.family.stems[id].parent is some(parent)
    and not is_younger_than(garden, parent, rulebook.flowering_age)
}

// The undecided stems of a clump whose parents will have no more shoots, so that it's time to pick.
pub fn candidates(garden: Garden, clump: Int) -> List<Int> {
  claim every id in result {
    is_waiting(garden, id) and garden.family.stems[id].clump == clump
  }

  garden.family.living_in(clump).filter(id => {
    parent = garden.stem(id).parent else return false
    is_undecided(garden, id) and not is_young(garden, parent)
  })
}

pub fn waiting_clumps(garden: Garden) -> List<Int> {
  garden.living_clumps().filter(clump => not candidates(garden, clump).is_empty())
}

// The waiting clumps in which a stem has flowered this very week.
pub fn new_choices(garden: Garden) -> List<Int> {
  waiting_clumps(garden).filter(clump => {
    garden.family.living_in(clump).any(id => garden.stem(id).flowering_week() == garden.week)
  })
}

// Whether two stems have the same parent, and stand in the same clump.
pub spec fn are_sisters(garden: Garden, id: Int, other: Int) -> Bool {
  stems = garden.family.stems
  0 <= id < stems.size
    and 0 <= other < stems.size
    and id != other
    and stems[id].parent == stems[other].parent
    and stems[id].clump == stems[other].clump
}

pub fn undecided_sisters(garden: Garden, id: Int) -> List<Int> {
  claim every other in result {
    are_sisters(garden, id, other) and is_unsettled(garden, other)
  }

  claim every other in 0..garden.family.stems.size {
    if are_sisters(garden, id, other) and is_unsettled(garden, other) { result.has(other) }
  }

  stem = garden.stem(id)
  garden.family.living_in(stem.clump).filter(other => {
    other != id and garden.stem(other).parent == stem.parent and is_undecided(garden, other)
  })
}
