// What the gardener can do, and when it's allowed.
import json { Json }
import ./calendar
import ./clump { Clump, Step }
import ./garden { Garden }
import ./plot { Spot }

// A new clump has to be this many centimeters from every other.
pub const planting_gap = 200

pub type Move =
  | choose(stem: Int)  // Keeps a stem, and mulches its undecided sisters.
  | keep(stem: Int)
  | mulch(stem: Int)
  | transplant(stem: Int, to: Spot)
  | ask_keza(clump: Int, is_helped: Bool)
  | wait

pub Move is Json

// Whether a stem is alive and has yet to flower.
pub fn is_young(garden: Garden, id: Int) -> Bool {
  0 <= id < garden.family.stems.size
    and garden.stem(id).is_living()
    and garden.stem(id).stage(garden.week) != :fruiting
}

fn is_mother(garden: Garden, id: Int) -> Bool { garden.mother_of(garden.stem(id).clump) == id }

// A stem is undecided until it's kept, or has made its own place by flowering or leading its clump.
pub fn is_undecided(garden: Garden, id: Int) -> Bool {
  is_young(garden, id) and not garden.stem(id).is_kept and not is_mother(garden, id)
}

pub fn can_transplant(garden: Garden, id: Int) -> Bool {
  is_young(garden, id)
    and garden.stem(id).stage(garden.week) == :shoot
    and not is_mother(garden, id)
}

pub fn can_plant_at(garden: Garden, spot: Spot) -> Bool {
  claim result == every clump in garden.clumps {
    clump.ended is not none or clump.center().squared_distance(spot) >= 200 * 200
  }

  not garden.centers().any(center => center.is_within(planting_gap, spot))
}

// It tries a spot in every second meter, and returns none if they're all taken.
pub fn best_open_spot(garden: Garden) -> Spot? {
  var spots = List<Spot>()
  for x in 100..plot.width by 200 {
    for y in 50..plot.depth by 200 { spots.push(Spot { x, y }) }
  }

  spots.filter(spot => can_plant_at(garden, spot)).max_by(spot => garden.ground(spot, none).worth())
}

// The undecided stems of a clump whose parents will have no more shoots, so that it's time to pick.
pub fn candidates(garden: Garden, clump: Int) -> List<Int> {
  garden.family.living_in(clump).filter(id => {
    parent = garden.stem(id).parent else return false
    is_undecided(garden, id) and not is_young(garden, parent)
  })
}

pub fn waiting_clumps(garden: Garden) -> List<Int> {
  garden.living_clumps().filter(clump => not candidates(garden, clump).is_empty())
}

// The waiting clumps in which a stem has flowered this very week.
pub fn new_choices(garden: Garden) -> List<Int> {
  waiting_clumps(garden).filter(clump => {
    garden.family.living_in(clump).any(id => garden.stem(id).flowering_week() == garden.week)
  })
}

pub fn undecided_sisters(garden: Garden, id: Int) -> List<Int> {
  stem = garden.stem(id)
  garden.family.living_in(stem.clump).filter(other => {
    other != id and garden.stem(other).parent == stem.parent and is_undecided(garden, other)
  })
}

pub fn is_allowed(garden: Garden, move: Move) -> Bool {
  if garden.week >= calendar.last_week { return false }
  match move {
    :choose(id) => is_young(garden, id)
      and (is_undecided(garden, id) or not undecided_sisters(garden, id).is_empty())
    :keep(id) => is_undecided(garden, id)
    :mulch(id) => is_young(garden, id)
    :transplant(id, spot) => can_transplant(garden, id) and can_plant_at(garden, spot)
    :ask_keza(clump, _) => 0 <= clump < garden.clumps.size and garden.clumps[clump].is_living()
    :wait => true
  }
}

// Returns false, and changes nothing, if the move isn't allowed.
pub fn play(edit garden: Garden, move: Move) -> Bool {
  if not is_allowed(garden, move) { return false }
  match move {
    :choose(id) => choose(edit garden, id)
    :keep(id) => garden.family.keep(id)
    :mulch(id) => mulch(edit garden, id)
    :transplant(id, spot) => transplant(edit garden, id, spot)
    :ask_keza(clump, is_helped) => garden.clumps[clump].is_helped = is_helped
    :wait => garden.grow()
  }

  garden.follow_mothers()
  let_keza_work(edit garden)
  true
}

pub fn choose(edit garden: Garden, id: Int) {
  for sister in undecided_sisters(garden, id) { clear(edit garden, sister) }
  garden.family.keep(id)
}

// A stem that's passed over goes with any undecided shoots of its own, or they'd need choosing
// next.
fn clear(edit garden: Garden, id: Int) {
  for other in garden.family.living_in(garden.stem(id).clump) {
    if garden.stem(other).parent == id and is_undecided(garden, other) { mulch(edit garden, other) }
  }

  mulch(edit garden, id)
}

fn mulch(edit garden: Garden, id: Int) {
  garden.soil.add_mulch(garden.stem(id).spot, garden.stem(id).eaten)
  garden.family.mulch(id, garden.week)
}

fn transplant(edit garden: Garden, id: Int, spot: Spot) {
  garden.family.transplant(id, garden.clumps.size, spot)
  garden.clumps.push(Clump { planted: Step { week: garden.week, spot } })
}

fn let_keza_work(edit garden: Garden) {
  for clump in garden.living_clumps() {
    if garden.clumps[clump].is_helped { tend_like_keza(edit garden, clump) }
  }
}

// Keza leaves each clump one successor, and picks the shoot on the best ground. She never looks at
// the calendar, and never plants.
pub fn tend_like_keza(edit garden: Garden, clump: Int) {
  shoots = candidates(garden, clump)
  if shoots.is_empty() { return }
  has_successor = garden.family.living_in(clump)
    .any(id => { is_young(garden, id) and not is_undecided(garden, id) })

  best = shoots.max_by(id => garden.ground(garden.stem(id).spot, clump).worth())
  for id in shoots {
    if id == best and not has_successor { garden.family.keep(id) } else { clear(edit garden, id) }
  }
}
