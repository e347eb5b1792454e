// Changing a bunch's cut. The player can look at what a week would bring before setting it.
import ./game
import ./planting
import ./rules/tending

pub data Plan { stem: Int, week: Int }

// The week that's been picked on a stem's line, and hasn't been set.
pub var plan: Plan? = none

// Picking the week that the stem already has drops the plan.
pub fn consider(stem: Int, week: Int) {
  game.pause()
  planting.cancel()
  cancel()
  if tending.is_allowed(game.garden, :set_cut(stem, week)) { @plan = Plan { stem, week } }
}

pub fn cancel() { @plan = none }
