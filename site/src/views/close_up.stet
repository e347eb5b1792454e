// One clump from above, with the ground and the neighbors that its shoots would meet.
import ../game
import ../outlook
import ../rules/clump
import ../rules/soil
import ../selection
import ./ground { SoilMap }

// The picture takes in at least this many centimeters of ground, from north to south.
const least_height = 310

// It pulls back as far as it must to show every stem of a thicket.
fn height_for(id: Int) -> Int {
  center = game.garden.clumps[id].center()
  reaches = game.garden.family.living_in(id).map(stem => {
    spot = game.garden.stem(stem).spot
    max((spot.y - center.y).abs(), (spot.x - center.x).abs() * 2 / 5)
  })

  max(2 * (reaches.max() else 0) + 70, least_height)
}

pub view CloseUp(id: Int) {
  live center = game.garden.clumps[id].center()
  live height = height_for(id)
  live width = @height * 5 / 2

  <svg
    class="close-up"
    viewBox="{@center.x - @width / 2} {@center.y - @height / 2} {@width} {@height}"
    role="img"
    aria-label="{clump.name(id)} from above, with north at the top"
  >
    <SoilMap soil={game.garden.soil}/>
    for other in game.garden.living_clumps() {
      if other != id { <Neighbor id={other}/> }
    }
    <polyline class="trail" points={ground.points(game.garden.clumps[id].trail(game.garden.week))}/>
    for stem in game.garden.family.living_in(id) { <Runner id={stem}/> }
    for stem in game.garden.family.living_in(id) { <Crown id={stem}/> }
    <text class="north" x={@center.x + @width / 2 - 40} y={@center.y - @height / 2 + 32}>
      "↑ N"
    </text>
  </svg>
}

view Neighbor(id: Int) {
  live center = game.garden.clumps[id].center()

  <circle class="roots" cx={@center.x} cy={@center.y} r={soil.root_reach}/>
  <circle class="neighbor" cx={@center.x} cy={@center.y} r="14"/>
  <text x={@center.x} y={@center.y - 24}>{clump.name(id)}</text>
}

// The line from a stem to its parent, while that's alive.
view Runner(id: Int) {
  stem = game.garden.stem(id)
  parent = game.garden.stem(stem.parent else return)

  if parent.lives_in(stem.clump) {
    <line x1={parent.spot.x} y1={parent.spot.y} x2={stem.spot.x} y2={stem.spot.y}/>
  }
}

view Crown(id: Int) {
  live stem = game.garden.stem(id)
  live stage = @stem.stage(game.garden.week)
  live leaf_length = 34 + min(@stem.size_kg(), 40)

  <g
    class="crown {@stage.name}"
    class.lit={selection.stem == id}
    class.undecided={outlook.undecided.has(id)}
    transform="translate({@stem.spot.x} {@stem.spot.y})"
  >
    for leaf in 0..6 {
      <ellipse
        cx={@leaf_length / 2}
        rx={@leaf_length / 2}
        ry={@leaf_length / 5}
        transform="rotate({leaf * 60 + id * 17})"
      />
    }
    <circle r="24"/>
    <text y="8">{game.tags[id].text()}</text>
  </g>
}
