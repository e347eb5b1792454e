// The map of where each clump has walked, which can be wound back to any week.
import extra/zoomable { Zoomable }
import ../game
import ../rules/calendar
import ../rules/clump
import ../rules/plot { Spot }
import ../selection
import ./ground
import ./labels { Label, Point, Room, Stroke }

// The paper goes this many centimeters past the plot.
const border = 60

pub view Wanderings() {
  // It's none while the map follows the present.
  var wound_back_to: Int? = none
  live week = min(@wound_back_to else game.garden.week, game.garden.week)
  live planted = game.garden.clump_ids().filter(id => game.garden.clumps[id].planted.week <= @week)

  <section class="sheet wanderings">
    <div class="paper">
      <Zoomable label="The map of wanderings" fills={true}>
        <svg viewBox="{-border} {-border} {plot.width + 2 * border} {plot.depth + 2 * border}">
          <Survey/>
          for id in @planted { <Trail id={id} week={@week}/> }
          <Names clumps={@planted} week={@week}/>
        </svg>
      </Zoomable>
    </div>
    <label>
      <span>
        if @week < 0 {
          "Before you came"
        } else {
          {calendar.date(min(@week, calendar.last_week - 1))}
        }
      </span>
      <input
        type="range"
        aria-label="Wind the map back"
        min={game.garden.clumps[0].planted.week}
        max={game.garden.week}
        value={@week}
        on.input={@wound_back_to = if value < game.garden.week { value } else { none }}
      />
    </label>
    <p>
      "A ring is where a clump began, and a dot is a mother stem. A dashed line is a shoot that was moved."
    </p>
  </section>
}

view Survey() {
  <rect class="plot" width={plot.width} height={plot.depth} rx="60"/>
  <g class="contours" clip-path="url(#plot-edge)">
    for line in 0..8 {
      <path d="M0 {60 + line * 170}q500 {-70 + line * 14} 1100 {line * 6}t1100 {-30 - line * 5}"/>
    }
  </g>
  <path class="ruler" d="M0 {plot.depth + 20}v18h200v-18"/>
  <text class="note" x="215" y={plot.depth + 46}>"2 m"</text>
  <text class="note" y="-18">"↑ North, and uphill"</text>
}

view Trail(id: Int, week: Int) {
  live walker = game.garden.clumps[id]
  live trail = @walker.trail(week)
  live start = @walker.planted.spot
  live end = @trail.last()?.spot else @start
  live has_ended = @walker.ended is some(ended) and ended <= week

  <g
    class="trail"
    class.selected={id == selection.clump}
    class.ended={@has_ended}
    style.--hue={ground.hue(id)}
  >
    if game.garden.parent_of_clump(id) is some(parent) {
      from = game.garden.stem(parent).spot
      <path class="carried" d="M{from.x} {from.y}L{@start.x} {@start.y}"/>
    }
    <polyline points={ground.points(@trail)}/>
    for at, step in @trail key at { <circle cx={step.spot.x} cy={step.spot.y} r="12"/> }
    <circle class="start" cx={@start.x} cy={@start.y} r="17"/>
    <g transform="translate({@end.x} {@end.y})">
      if @has_ended {
        <path class="cross" d="M-20-20L20 20M-20 20L20-20"/>
      } else {
        for leaf in 0..6 {
          <ellipse cx="24" rx="21" ry="9" transform="rotate({leaf * 60})"/>
        }
      }
    </g>
  </g>
}

const plot_area = Room {
  center: Point { x: plot.width / 2, y: plot.depth / 2 },
  half_width: plot.width / 2,
  half_height: plot.depth / 2,
}

// The zoom buttons lie over this corner.
const buttons = Stroke {
  from: Point { x: plot.width - 240, y: plot.depth },
  to: Point { x: plot.width, y: plot.depth },
  margin: 60,
}

// A name looks for clear ground within this many centimeters of its clump.
const reach = 200

// A name that's further off than this has a line to its clump.
const plainly_beside = 75.0

// Names are drawn to this width, so that they fit their rooms in any font.
const letter_width = 18
const leaf_length = 45

fn point(spot: Spot) -> Point { Point { x: spot.x, y: spot.y } }

fn caption(id: Int, week: Int) -> Text {
  "{clump.name(id)} {game.garden.clumps[id].meters_walked(week).to_fixed(1)} m"
}

fn end_of(id: Int, week: Int) -> Point {
  walker = game.garden.clumps[id]
  point(walker.trail(week).last()?.spot else walker.planted.spot)
}

fn label(id: Int, week: Int) -> Label {
  anchor = end_of(id, week)
  half_width = caption(id, week).size * letter_width / 2 + 10
  center = Point { x: anchor.x, y: anchor.y + 76 }
  Label { anchor, home: Room { center, half_width, half_height: 26 } }
}

// All that `Trail` draws.
fn ink(id: Int, week: Int) -> List<Stroke> {
  points = game.garden.clumps[id].trail(week).map(step => point(step.spot))
  (start, end) = (point(game.garden.clumps[id].planted.spot), end_of(id, week))
  var strokes: List<Stroke> = [
    Stroke { from: start, to: start, margin: 21 },
    Stroke { from: end, to: end, margin: leaf_length },
  ]
  for at in 1..points.size {
    strokes.push(Stroke { from: points[at - 1], to: points[at], margin: 12 })
  }

  if game.garden.parent_of_clump(id) is some(parent) {
    strokes.push(Stroke { from: point(game.garden.stem(parent).spot), to: start, margin: 2 })
  }

  strokes
}

view Names(clumps: [Int], week: Int) {
  live wanted = clumps.map(id => label(id, week))
  live rooms =
    labels.place(@wanted, plot_area, [buttons] + clumps.flat_map(id => ink(id, week)), reach)

  <g>
    for at, id in clumps key id {
      room = @rooms[at] else continue
      words = caption(id, week)
      if @wanted[at].gap(room) > plainly_beside {
        (from, to) = (@wanted[at].anchor, room.nearest_to(@wanted[at].anchor))
        <line
          class="leader"
          style.--hue={ground.hue(id)}
          x1={from.x}
          y1={from.y}
          x2={to.x}
          y2={to.y}
        />
      }
      <text
        class="name"
        style.--hue={ground.hue(id)}
        x={room.center.x}
        y={room.center.y}
        textLength={words.size * letter_width}
        lengthAdjust="spacingAndGlyphs"
      >
        {words}
      </text>
    }
  </g>
}
