// What the player is looking at.
import ./considering
import ./game

pub table Picture | label: Str {
  hillside        | "Hillside"
  wanderings      | "Wanderings"
  market_loads    | "Market loads"
  families        | "Families"
}

pub var picture = Picture.hillside

var picked_clump: Int? = none

// Until one is picked, it's the first that needs a choice.
pub live clump: Int = if @picked_clump is some(id) and id < game.garden.clumps.size {
  id
} else {
  game.waiting.first() else 0
}

// Every move ends by picking a clump, so a half-made plan never outlives its stem or its week.
pub fn pick(id: Int) {
  @picked_clump = id
  considering.drop_all()
}

// Picks a clump, and brings any choice that it has into view.
pub fn visit(id: Int) {
  pick(id)
  scroll_to_choice()
}

// On a phone, the panel is below the pictures. This scrolls no further than it must.
pub fn scroll_to_choice() {
  if not game.waiting.has(@clump) { return }
  Window.scroll_into_view("first-card")
  Window.scroll_into_view("question")
}

// Goes back to the first clump that needs a choice.
pub fn reset() { pick(game.waiting.first() else @clump) }

// Only a planting is drawn on a picture, so the other plans stay.
pub fn show(next: Picture) {
  @picture = next
  if considering.moved_shoot is not none { considering.drop_plan() }
}

// Goes to the next living clump, or to the one before.
pub fn step(is_forward: Bool) {
  (living, current) = (game.garden.living_clumps(), @clump)
  next = if is_forward {
    living.first_where(id => id > current) else living.first()
  } else {
    living.last_where(id => id < current) else living.last()
  }

  if next is some(id) { pick(id) }
}

// Stays on a clump for as long as it needs a choice, and then goes to another that does.
pub fn go_to_work(from: Int) {
  pick(if game.waiting.has(from) { from } else { game.waiting.first() else from })
}
