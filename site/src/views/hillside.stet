// The garden as it stands this week.
import ../game
import ../rules/calendar
import ./bicycle { Bicycle }
import ./camera
import ./ground { SoilMap }
import ./plant { Plant, Remains }
import ./scenery { Backdrop, Rain }

pub view Hillside() {
  live season = calendar.season(game.garden.week)

  <svg
    class="hillside"
    viewBox="0 0 {camera.width} {camera.height}"
    role="group"
    aria-label="The hillside"
  >
    <Backdrop season={@season}/>
    <g transform={camera.on_the_ground}>
      <SoilMap soil={game.garden.soil}/>
      for id in game.garden.living_clumps() {
        <polyline
          class="trail"
          points={ground.points(game.garden.clumps[id].trail(game.garden.week))}
        />
      }
    </g>
    <Stems/>
    if game.loads.last() is some(load) { <Bicycle week={game.garden.week} load={load}/> }
    <Rain season={@season}/>
  </svg>
}

// Those that are further downhill are nearer, so they're drawn last.
view Stems() {
  live week = game.garden.week
  live stems = game.garden.family.stems
  live in_sight = List
    .filled_by(@stems.size, id => Int(id))
    .filter(id => plant.is_in_sight(@stems[id], @week))
    .sorted_by(id => @stems[id].spot.y)

  for id in @in_sight {
    stem = @stems[id]
    <g transform={camera.standing_at(stem.spot)}>
      if stem.is_living() {
        <Plant stem={stem} week={@week}/>
      } else {
        <Remains stem={stem} week={@week}/>
      }
    </g>
  }
}
