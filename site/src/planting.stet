// Moving a shoot takes two steps: finding a spot for it, and then planting it there.
import ./cutting
import ./game
import ./rules/plot { Direction, Spot }
import ./rules/transplanting
import ./selection

pub data Plan { stem: Int, spot: Spot }

pub var plan: Plan? = none

pub live is_spot_free = @plan is some(plan) and transplanting.can_plant_at(game.garden, plan.spot)

// The marker starts on the best free ground.
pub fn begin(stem: Int) {
  game.pause()
  cutting.cancel()
  selection.show(:hillside)
  @plan = Plan {
    stem,
    spot: transplanting.best_free_spot(game.garden) else game.garden.stem(stem).spot,
  }

  scroll_to_hillside()
}

pub fn scroll_to_hillside() { Window.scroll_into_view("hillside-frame") }

pub fn cancel() { @plan = none }

pub fn aim_at(spot: Spot) {
  if edit @plan is some(plan) { plan.spot = spot }
}

pub fn nudge(way: Direction) {
  from = @plan?.spot else return
  aim_at(Spot.nearest(from.x + way.dx / 3, from.y + way.dy / 3))
}

pub fn plant() {
  if @plan is some(plan) and @is_spot_free { game.play(:transplant(plan.stem, plan.spot)) }
}
