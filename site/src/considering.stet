// What the player is considering, and hasn't yet done. None of it is a move, or is saved.
import ./game
import ./rules/tending { Move }

pub data Cut { stem: Int, week: Int }

// Only one of these can be under way, so starting one drops any other.
type Plan =
  | planting(stem: Int)      // A shoot is being moved, to planting.spot.
  | cut(Cut)                 // A week has been picked on a stem's line.
  | week(Int, offer: Move?)  // A week's list is open, and one of its offers may be pointed at.

var plan: Plan? = none

pub live moved_shoot: Int? = if @plan is some(:planting(it)) { it } else { none }
pub live cut: Cut? = if @plan is some(:cut(it)) { it } else { none }
pub live week: Int? = if @plan is some(:week(it, _)) { it } else { none }

// The undecided stem whose card has the pointer or the focus. That can be so during any plan.
pub var card: Int? = none

// The move that the year ahead previews. A plan comes before a card, since a cut's field can close
// its list with the pointer over one.
pub live move: Move? = match @plan {
  some(:cut(it)) => :set_cut(it.stem, it.week)
  some(:week(_, some(offer))) => offer

  // A shoot that's being moved wouldn't fruit where its card says.
  some(:planting(stem)) if stem == @card => none
  else => @card.map(stem => Move.choose(stem))
}

// Time stands still while the player thinks.
fn start(next: Plan?) {
  game.pause()
  @plan = next
}

pub fn plan_planting(stem: Int) { start(:planting(stem)) }

// Picking the week that the stem already has drops the plan.
pub fn plan_cut(stem: Int, week: Int) {
  is_a_change = tending.is_allowed(game.garden, :set_cut(stem, week))
  start(if is_a_change { :cut(Cut { stem, week }) } else { none })
}

pub fn pick_week(week: Int) { start(:week(week, none)) }

pub fn point_at_offer(offer: Move?) {
  if @week is some(week) { @plan = :week(week, offer) }
}

pub fn point_at_card(stem: Int?) { @card = stem }

pub fn drop_plan() { @plan = none }

// Drops the plan, and puts the focus back on the bar or the line where a week was picked. It's not
// on the line's field, which would keep the shortcuts' keys to itself.
pub fn go_back() {
  if @week is some(week) { Window.focus("week-{week}") }
  if @cut is some(cut) { Window.focus("cut-{cut.stem}") }
  drop_plan()
}

pub fn drop_all() {
  drop_plan()
  @card = none
}
