// One clump from above, with the ground and the neighbors that its shoots would meet.
import ../considering
import ../game
import ../outlook
import ../rules/clump
import ../rules/soil
import ./close_up_layout { Frame, Name, north_mark, tag_radius }
import ./ground { SoilMap }
import ./labels { Point }

pub view CloseUp(id: Int) {
  live stems = game.garden.family.living_in(id)
  live spots = @stems.map(stem => game.garden.stem(stem).spot)
  live frame = Frame.around(game.garden.clumps[id].center(), @spots)
  live points = @spots.map(spot => @frame.point(spot))
  live tags = close_up_layout.place_tags(@points)
  live neighbors = game.garden.living_clumps().filter(other => other != id)
  live names = @neighbors.map(other => {
    Name { words: clump.name(other), at: @frame.point(game.garden.clumps[other].center()) }
  })

  <svg
    class="close-up"
    viewBox="0 0 {close_up_layout.width} {close_up_layout.height}"
    role="img"
    aria-label="{clump.name(id)} from above, with north at the top"
  >
    <g transform={@frame.on_the_ground()}>
      <SoilMap soil={game.garden.soil}/>
      for other in @neighbors { <Neighbor id={other}/> }
      <polyline
        class="trail"
        points={ground.points(game.garden.clumps[id].trail(game.garden.week))}
      />
      for stem in @stems { <Runner id={stem}/> }
      for stem in @stems { <Leaves id={stem}/> }
    </g>
    for at, tag in @tags key at {
      if tag != @points[at] { <Pointer stem={@points[at]} tag={tag}/> }
    }
    for at, stem in @stems key stem { <Crown id={stem} at={@tags[at]}/> }
    for name in close_up_layout.place_names(@names, @tags) key name.words {
      <text class="name" x={name.at.x} y={name.at.y}>{name.words}</text>
    }
    <text class="north" x={north_mark.x} y={north_mark.y}>"↑ N"</text>
  </svg>
}

view Neighbor(id: Int) {
  live center = game.garden.clumps[id].center()

  <circle class="roots" cx={@center.x} cy={@center.y} r={soil.root_reach}/>
  <circle class="neighbor" cx={@center.x} cy={@center.y} r="14"/>
}

// The line from a stem to its parent, while that's alive.
view Runner(id: Int) {
  stem = game.garden.stem(id)
  parent = game.garden.stem(stem.parent else return)

  if parent.lives_in(stem.clump) {
    <line x1={parent.spot.x} y1={parent.spot.y} x2={stem.spot.x} y2={stem.spot.y}/>
  }
}

view Leaves(id: Int) {
  live stem = game.garden.stem(id)
  live leaf_length = 34 + min(@stem.size_kg(), 40)

  <g class="leaves" transform="translate({@stem.spot.x} {@stem.spot.y})">
    for leaf in 0..6 {
      <ellipse
        cx={@leaf_length / 2}
        rx={@leaf_length / 2}
        ry={@leaf_length / 5}
        transform="rotate({leaf * 60 + id * 17})"
      />
    }
  </g>
}

// It leads from a tag that had to stand aside to its stem.
view Pointer(stem: Point, tag: Point) {
  <g class="pointer">
    <line x1={stem.x} y1={stem.y} x2={tag.x} y2={tag.y}/>
    <circle cx={stem.x} cy={stem.y} r="5"/>
  </g>
}

// The disc that has a stem's tag.
view Crown(id: Int, at: Point) {
  <g
    class="crown {game.garden.stem(id).stage(game.garden.week).name}"
    class.lit={considering.card == id}
    class.undecided={outlook.undecided.has(id)}
    transform="translate({at.x} {at.y})"
  >
    <circle r={tag_radius}/>
    <text>{game.tags[id].text()}</text>
  </g>
}
