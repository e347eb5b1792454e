// The garden as it stands this week.
import ../considering
import ../game
import ../rules/calendar
import ../rules/soil
import ../selection
import ./bicycle { Bicycle }
import ./camera
import ./ground { SoilMap }
import ./hint { Hint }
import ./markers { Markers }
import ./plant { Plant, Remains }
import ./planting_view { PlantingBar, PlantingLayer }
import ./scenery { Backdrop, Rain }

pub view Hillside() {
  <div class="stage">
    <div id="hillside-frame" class="frame" class.planting={considering.moved_shoot is not none}>
      <Scene/>
      if considering.moved_shoot is some(id) {
        <PlantingLayer id={id} key={id}/>
        <PlantingBar id={id}/>
      } else {
        <Hint/>
      }
    </div>
  </div>
}

view Scene() {
  live season = calendar.season(game.garden.week)
  live selected = game.garden.clumps[selection.clump]

  <svg
    class="hillside"
    viewBox="0 0 {camera.width} {camera.height}"
    role="group"
    aria-label="The hillside"
  >
    <Backdrop season={@season}/>
    <g transform={camera.on_the_ground}>
      <SoilMap soil={game.garden.soil}/>
      for id in game.garden.living_clumps() {
        <polyline
          class="trail"
          points={ground.points(game.garden.clumps[id].trail(game.garden.week))}
        />
      }
      if @selected.is_living() and considering.moved_shoot is none {
        <circle
          class="reach"
          cx={@selected.center().x}
          cy={@selected.center().y}
          r={soil.root_reach}
        />
      }
    </g>
    <Stems/>
    <Markers/>
    <Bicycle week={game.garden.week} carried={game.loads.last()?.carried else 0}/>
    <Rain season={@season}/>
  </svg>
}

// Those that are further downhill are nearer, so they're drawn last.
view Stems() {
  live week = game.garden.week
  live stems = game.garden.family.stems
  live in_sight = game.garden.stem_ids()
    .filter(id => plant.is_in_sight(@stems[id], @week))
    .sorted_by(id => @stems[id].spot.y)

  for id in @in_sight {
    stem = @stems[id]
    <g transform={camera.standing_at(stem.spot)}>
      if stem.is_living() {
        <Plant stem={stem} week={@week}/>
      } else {
        <Remains stem={stem} week={@week}/>
      }
    </g>
  }
}
