// Moving a shoot to start a new clump: which shoots can go, and where to.
import ./clump { Clump, Step }
import ./deciding { is_mother, is_young }
import ./garden { Garden }
import ./plot { Spot }
import ./rulebook

// A new clump has to be this many centimeters from every other.
pub const planting_gap = 200

pub fn can_transplant(garden: Garden, id: Int) -> Bool {
  is_young(garden, id)
    and garden.stem(id).stage(garden.week) == :shoot
    and not is_mother(garden, id)
}

pub fn can_plant_at(garden: Garden, spot: Spot) -> Bool {
  spec gap = rulebook.planting_gap_cm
  claim result == every clump in garden.clumps {
    clump.ended is not none or clump.center().squared_distance(spot) >= gap * gap
  }

  not garden.centers().any(center => center.is_within(planting_gap, spot))
}

// It tries a spot in every second meter, and returns none if they're all taken.
pub fn best_free_spot(garden: Garden) -> Spot? {
  var spots = List<Spot>()
  for x in 100..plot.width by 200 {
    for y in 50..plot.depth by 200 { spots.push(Spot { x, y }) }
  }

  spots.filter(spot => can_plant_at(garden, spot)).max_by(spot => garden.ground(spot, none).worth())
}

pub fn transplant(edit garden: Garden, id: Int, spot: Spot) {
  garden.family.transplant(id, garden.clumps.size, spot)
  garden.clumps.push(Clump { planted: Step { week: garden.week, spot } })
}
