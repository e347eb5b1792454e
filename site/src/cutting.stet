// Changing a bunch's cut, or topping up from it. The player can look at what that would bring
// first.
import ./game
import ./planting
import ./rules/tending { Move }

pub data Plan { stem: Int, week: Int }

// The week that's been picked on a stem's line, and hasn't been set.
pub var plan: Plan? = none

// The week that's been picked in the year ahead, and the move in its list that has the pointer or
// the focus.
pub var picked_week: Int? = none
pub var pointed_move: Move? = none

// Picking the week that the stem already has drops the plan.
pub fn consider(stem: Int, week: Int) {
  start_looking()
  if tending.is_allowed(game.garden, :set_cut(stem, week)) { @plan = Plan { stem, week } }
}

pub fn pick_week(week: Int) {
  start_looking()
  @picked_week = week
}

fn start_looking() {
  game.pause()
  planting.cancel()
  cancel()
}

pub fn point_at(move: Move?) { @pointed_move = move }

pub fn cancel() {
  @plan = none
  @picked_week = none
  @pointed_move = none
}

// Cancels, and puts the focus back on the bar or the line where the week was picked. It's not on
// the line's field, which would keep the shortcuts' keys to itself.
pub fn go_back() {
  if @picked_week is some(week) { Window.focus("week-{week}") }
  if @plan is some(plan) { Window.focus("cut-{plan.stem}") }
  cancel()
}
