// What shows on and beside the hillside while a shoot is being moved.
import ../considering
import ../game
import ../planting
import ../rules/calendar
import ../rules/soil
import ../rules/stem { moving_setback }
import ../rules/transplanting
import ./camera
import ./plant { Plant }

const upright = "(orientation: portrait)"

// It covers the whole picture, so that no clump can be picked through it.
pub view PlantingLayer(id: Int) {
  var is_dragging = false

  fn aim(event: PointerEvent) {
    planting.aim_at(camera.spot_at(event.x / event.width, event.y / event.height))
  }

  <svg
    id="planting"
    viewBox="0 0 {camera.width} {camera.height}"
    role="application"
    aria-label="Where to plant. The arrow keys move the shoot, and Enter plants it."
    tabindex="0"
    autofocus
    on.pointerdown={
      @is_dragging = true
      aim(event)
    }
    on.pointermove={if @is_dragging { aim(event) }}
    on.pointerup={@is_dragging = false}
    on.pointercancel={@is_dragging = false}
    on.keydown.up.prevent={planting.nudge(:north)}
    on.keydown.down.prevent={planting.nudge(:south)}
    on.keydown.left.prevent={planting.nudge(:west)}
    on.keydown.right.prevent={planting.nudge(:east)}
    on.keydown.enter.prevent={if not event.repeat { planting.plant() }}
  >
    <g transform={camera.on_the_ground}>
      <g class="taken" clip-path="url(#plot-edge)">
        for at, center in game.garden.centers() key at {
          <circle cx={center.x} cy={center.y} r={transplanting.planting_gap}/>
        }
      </g>
      <circle
        class="reach"
        class.free={planting.is_spot_free}
        cx={planting.spot.x}
        cy={planting.spot.y}
        r={soil.root_reach}
      />
    </g>
    <g transform={camera.standing_at(planting.spot)}>
      <Plant stem={game.garden.stem(id)} week={game.garden.week}/>
    </g>
  </svg>
}

pub view PlantingBar(id: Int) {
  live ground = game.garden.ground(planting.spot, none)
  live due = game.garden.stem(id).due + moving_setback

  // The window is also resized when a swipe hides the browser's own bars, and that mustn't scroll.
  task follow_a_turn_of_the_phone {
    loop {
      was_upright = Window.matches_media(upright)
      await Window.wait_for(["resize"])
      if Window.matches_media(upright) != was_upright { planting.scroll_to_hillside() }
    }
  }

  <div class="planting-bar">
    <p>
      <strong>"Point to a new home for {game.tags[id].text()}."</strong>
      <span role="status">
        if planting.is_spot_free {
          "Soil {@ground.richness}%, crowding {@ground.crowding}%. It would fruit on {calendar.date(@due)}."
        } else {
          "That's within {transplanting.planting_gap / 100} m of another clump."
        }
      </span>
    </p>
    <button on.click={considering.drop_plan()}>"Cancel"</button>
    <button class="primary" disabled={not planting.is_spot_free} on.click={planting.plant()}>
      "Plant here"
    </button>
  </div>
}
