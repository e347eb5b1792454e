// Moving a shoot takes two steps: finding a spot for it, and then planting it there.
import ./considering
import ./game
import ./rules/plot { Direction, Spot }
import ./rules/transplanting
import ./selection

pub live is_spot_free =
  considering.planting is some(plan) and transplanting.can_plant_at(game.garden, plan.spot)

// The marker starts on the best free ground.
pub fn begin(stem: Int) {
  selection.show(:hillside)
  spot = transplanting.best_free_spot(game.garden) else game.garden.stem(stem).spot
  considering.plan_planting(stem, spot)
  scroll_to_hillside()
}

pub fn scroll_to_hillside() { Window.scroll_into_view("hillside-frame") }

pub fn aim_at(spot: Spot) {
  if considering.planting is some(plan) { considering.plan_planting(plan.stem, spot) }
}

pub fn nudge(way: Direction) {
  from = considering.planting?.spot else return
  aim_at(Spot.nearest(from.x + way.dx / 3, from.y + way.dy / 3))
}

pub fn plant() {
  if considering.planting is some(plan) and @is_spot_free {
    game.play(:transplant(plan.stem, plan.spot))
  }
}
