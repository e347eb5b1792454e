// The garden as it stands this week.
import ../game
import ../planting
import ../rules/calendar
import ../rules/clump
import ../rules/soil
import ../selection
import ./bicycle { Bicycle }
import ./camera
import ./ground { SoilMap }
import ./guide { Hint }
import ./plant { Plant, Remains }
import ./planting_view { PlantingBar, PlantingLayer }
import ./scenery { Backdrop, Rain }

pub view Hillside() {
  <div class="stage">
    <div class="frame">
      <Scene/>
      if planting.plan is some(plan) {
        <PlantingLayer plan={plan} key={plan.stem}/>
        <PlantingBar plan={plan}/>
      } else {
        <Hint/>
      }
    </div>
  </div>
}

view Scene() {
  live season = calendar.season(game.garden.week)
  live selected = game.garden.clumps[selection.clump]

  <svg
    class="hillside"
    viewBox="0 0 {camera.width} {camera.height}"
    role="group"
    aria-label="The hillside"
  >
    <Backdrop season={@season}/>
    <g transform={camera.on_the_ground}>
      <SoilMap soil={game.garden.soil}/>
      for id in game.garden.living_clumps() {
        <polyline
          class="trail"
          points={ground.points(game.garden.clumps[id].trail(game.garden.week))}
        />
      }
      if @selected.is_living() and planting.plan is none {
        <circle
          class="reach"
          cx={@selected.center().x}
          cy={@selected.center().y}
          r={soil.root_reach}
        />
      }
    </g>
    <Stems/>
    <Markers/>
    <Bicycle week={game.garden.week} carried={game.loads.last()?.carried else 0}/>
    <Rain season={@season}/>
  </svg>
}

// Those that are further downhill are nearer, so they're drawn last.
view Stems() {
  live week = game.garden.week
  live stems = game.garden.family.stems
  live in_sight = game.garden.stem_ids()
    .filter(id => plant.is_in_sight(@stems[id], @week))
    .sorted_by(id => @stems[id].spot.y)

  for id in @in_sight {
    stem = @stems[id]
    <g transform={camera.standing_at(stem.spot)}>
      if stem.is_living() {
        <Plant stem={stem} week={@week}/>
      } else {
        <Remains stem={stem} week={@week}/>
      }
    </g>
  }
}

// A whole plant can be clicked. Those areas lie under all the names, so that none covers a
// neighbor's.
view Markers() {
  var hovered: Int? = none

  for id in game.garden.living_clumps() {
    // allow(a11y): The clump's name is its button for the keyboard.
    <ellipse
      class="plant-area"
      transform={camera.standing_at(game.garden.clumps[id].center())}
      cy="-25"
      rx="58"
      ry="65"
      on.click={selection.visit(id)}
      on.pointerenter={@hovered = id}
      on.pointerleave={@hovered = none}
    />
  }
  for id in game.garden.living_clumps() { <Marker id={id} is_hovered={id == @hovered}/> }
}

// A clump's name, which is yellow while it waits for a choice.
view Marker(id: Int, is_hovered: Bool) {
  live name = clump.name(id)
  live is_waiting = game.waiting.has(id)
  live half_width = 12 + 4 * @name.size

  <g
    class="marker"
    class.helped={game.garden.clumps[id].is_helped}
    class.waiting={@is_waiting}
    class.hovered={is_hovered}
    transform={camera.standing_at(game.garden.clumps[id].center())}
    role="button"
    tabindex="0"
    aria-label={if @is_waiting { "{@name}, waiting for a choice" } else { @name }}
    aria-pressed={id == selection.clump}
    on.click={selection.visit(id)}
    on.keydown.enter={selection.visit(id)}
    on.keydown.space.prevent={selection.visit(id)}
  >
    <rect x={-@half_width} y="14" width={2 * @half_width} height="23" rx="11.5"/>
    <text y="31">{@name}</text>
  </g>
}
