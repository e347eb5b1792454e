// The map of where each clump has walked, which can be wound back to any week.
import extra/zoomable { Zoomable }
import ../game
import ../rules/calendar
import ../rules/clump
import ../rules/plot
import ../selection
import ./ground

// The paper goes this many centimeters past the plot.
const border = 60

pub view Wanderings() {
  // It's none while the map follows the present.
  var wound_back_to: Int? = none
  live week = min(@wound_back_to else game.garden.week, game.garden.week)
  live planted = game.garden.clump_ids().filter(id => game.garden.clumps[id].planted.week <= @week)

  <section class="sheet wanderings">
    <div class="paper">
      <Zoomable label="The map of wanderings" fills={true}>
        <svg viewBox="{-border} {-border} {plot.width + 2 * border} {plot.depth + 2 * border}">
          <Survey/>
          for id in @planted { <Trail id={id} week={@week}/> }
          <g>
            for id in @planted { <Name id={id} week={@week}/> }
          </g>
        </svg>
      </Zoomable>
    </div>
    <label>
      <span>
        if @week < 0 {
          "Before you came"
        } else {
          {calendar.date(min(@week, calendar.last_week - 1))}
        }
      </span>
      <input
        type="range"
        aria-label="Wind the map back"
        min={game.garden.clumps[0].planted.week}
        max={game.garden.week}
        value={@week}
        on.input={@wound_back_to = if value < game.garden.week { value } else { none }}
      />
    </label>
    <p>
      "A ring is where a clump began, and a dot is a mother stem. A dashed line is a shoot that was moved."
    </p>
  </section>
}

view Survey() {
  <rect class="plot" width={plot.width} height={plot.depth} rx="60"/>
  <g class="contours" clip-path="url(#plot-edge)">
    for line in 0..8 {
      <path d="M0 {60 + line * 170}q500 {-70 + line * 14} 1100 {line * 6}t1100 {-30 - line * 5}"/>
    }
  </g>
  <path class="ruler" d="M0 {plot.depth + 20}v18h200v-18"/>
  <text class="note" x="215" y={plot.depth + 46}>"2 m"</text>
  <text class="note" y="-18">"↑ North, and uphill"</text>
}

view Trail(id: Int, week: Int) {
  live walker = game.garden.clumps[id]
  live trail = @walker.trail(week)
  live start = @walker.planted.spot
  live end = @trail.last()?.spot else @start
  live has_ended = @walker.ended is some(ended) and ended <= week

  <g
    class="trail"
    class.selected={id == selection.clump}
    class.ended={@has_ended}
    style.--hue={ground.hue(id)}
  >
    if game.garden.parent_of_clump(id) is some(parent) {
      from = game.garden.stem(parent).spot
      <path class="carried" d="M{from.x} {from.y}L{@start.x} {@start.y}"/>
    }
    <polyline points={ground.points(@trail)}/>
    for at, step in @trail key at { <circle cx={step.spot.x} cy={step.spot.y} r="12"/> }
    <circle class="start" cx={@start.x} cy={@start.y} r="17"/>
    <g transform="translate({@end.x} {@end.y})">
      if @has_ended {
        <path class="cross" d="M-20-20L20 20M-20 20L20-20"/>
      } else {
        for leaf in 0..6 {
          <ellipse cx="24" rx="21" ry="9" transform="rotate({leaf * 60})"/>
        }
      }
    </g>
  </g>
}

view Name(id: Int, week: Int) {
  walker = game.garden.clumps[id]
  end = walker.trail(week).last()?.spot else walker.planted.spot

  <text
    class="name"
    style.--hue={ground.hue(id)}
    x={end.x.clamp(130, plot.width - 130)}
    y={end.y + 82}
  >
    "{clump.name(id)} {walker.meters_walked(week).to_fixed(1)} m"
  </text>
}
