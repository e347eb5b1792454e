// The garden as the player finds it, after two years in Keza's care.
import random
import ./calendar
import ./garden { Garden }
import ./keza
import ./market { Load }
import ./plot { Spot }
import ./tending

// The old clumps huddle on the west side, and leave the east to walk into or to plant.
const founders: List<(Int, Int)> = [
  (250, 260), (580, 220), (930, 300), (330, 620), (660, 560),
  (1050, 660), (260, 1000), (620, 940), (960, 1040), (1400, 420), (1430, 900),
]

// Keza leaves the choices of the last few weeks to the player.
const weeks_left_undone = 5

pub fn open(seed: Int) -> Garden {
  claim result.week == 0 and result.is_sound() and result.has_no_founders()

  var rng = random.stream(seed, -1)
  spots =
    founders.map(((x, y)) => Spot { x: x + rng.between(-50, 50), y: y + rng.between(-50, 50) })
  var garden = Garden(seed, -2 * calendar.weeks_in_year, spots)
  while garden.week < 0 {
    invariant garden.week <= 0 and garden.is_sound()

    // Each founder is due before the game begins, and a sound garden has no stem that's overdue.
    invariant every stem in garden.family.stems { stem.parent is not none or stem.cut_week() < 0 }

    garden.grow()
    if garden.week < -weeks_left_undone { keza.tend_all_like_keza(edit garden) }
  }

  garden
}

// The loads that this hillside gives if Keza makes every choice, which is the score to beat.
pub fn kezas_loads(seed: Int) -> List<Load> {
  var garden = open(seed)
  for clump in garden.living_clumps() { _ = tending.play(edit garden, :ask_keza(clump, true)) }
  while tending.play(edit garden, :wait) {}
  market.loads(garden.family.bunches, garden.family.top_ups, calendar.last_week)
}
