// Moving a shoot takes two steps: finding a spot for it, and then planting it there.
import ./considering
import ./game
import ./rules/plot { Direction, Spot }
import ./rules/transplanting
import ./selection

// Where the marker is, while a shoot is being moved. It isn't part of the plan, since it changes
// all through a drag, and the whole year ahead follows the plan.
pub var spot = Spot.nearest(0, 0)

pub live is_spot_free = transplanting.can_plant_at(game.garden, @spot)

// The marker starts on the best free ground.
pub fn begin(stem: Int) {
  selection.show(:hillside)
  considering.plan_planting(stem)
  @spot = transplanting.best_free_spot(game.garden) else game.garden.stem(stem).spot
  scroll_to_hillside()
}

pub fn scroll_to_hillside() { Window.scroll_into_view("hillside-frame") }

pub fn aim_at(spot: Spot) { @spot = spot }

pub fn nudge(way: Direction) {
  aim_at(Spot.nearest(@spot.x + way.dx / 3, @spot.y + way.dy / 3))
}

pub fn plant() {
  if considering.moved_shoot is some(stem) and @is_spot_free { game.play(:transplant(stem, @spot)) }
}
