// One week's load, as both calendars draw it and describe it. A new mark goes in `LoadBar` and
// `Legend`, and its color goes in load_bar.css.
import ../game
import ../outlook
import ../rules/calendar
import ../rules/clump
import ../rules/market { Load, full_load_kg }
import ./top_ups { TopUpMark }

const pixels_per_kg = 2
pub const full_height = full_load_kg * pixels_per_kg

// How a calendar sizes its weeks. Each has a column that starts at x = 0, and a bar that stands on
// y = `floor`.
pub data Shape {
  column: Int,
  floor: Int,
  room_above: Int,  // How far the outline reaches past a full bar.
  room_below: Int,
  thinnest_beer: Int,  // Between these, more beer makes a thicker mark.
  thickest_beer: Int,
}

// The calendar puts these marks in a group of its own, which takes the focus and the presses.
// `would_carry` and `would_brew` are the load's kilos after any move that's being previewed.
// `children` are the calendar's own marks, which go under the outline.
pub view LoadBar(
  load: Load,
  would_carry: Int,
  would_brew: Int,
  shape: Shape,
  is_picked: Bool,
  children: view(),
) {
  live middle = F64(shape.column) / 2.0

  <Bar class="hollow" shape={shape} kg={full_load_kg}/>
  if would_carry > load.carried { <Bar class="gained" shape={shape} kg={would_carry}/> }
  <Bar
    class={if load.is_full() { "carried full" } else { "carried short" }}
    shape={shape}
    kg={load.carried}
  />
  if would_carry < load.carried {
    <Bar class="lost" shape={shape} kg={load.carried - would_carry} above={would_carry}/>
  }
  if would_brew > 0 { <Beer shape={shape} kg={would_brew}/> }
  if load.cut > 0 {
    <circle class="cut" cx={@middle} cy={shape.floor - 7} r="2.5"/>
  }
  if load.topped_up > 0 { <TopUpMark x={@middle} y={F64(shape.floor - 18)}/> }
  children()
  <rect
    class="outline"
    class.picked={is_picked}
    y={shape.floor - full_height - shape.room_above}
    width={shape.column}
    height={shape.room_above + full_height + shape.room_below}
    rx="3"
  />
}

pub view Bar(shape: Shape, kg: Int, above: Int = 0, ...rect) {
  <rect
    x="1"
    y={shape.floor - (above + kg) * pixels_per_kg}
    width={shape.column - 2}
    height={kg * pixels_per_kg}
    rx="2"
    ...
  />
}

view Beer(shape: Shape, kg: Int) {
  live height = (2 + kg / 3).clamp(shape.thinnest_beer, shape.thickest_beer)

  <rect
    class="beer"
    x="1"
    y={shape.floor - full_height - 2 - @height}
    width={shape.column - 2}
    height={@height}
    rx="2"
  />
}

pub view Legend() {
  <ul class="legend">
    <li><i class="full"></i>"Full load, {full_load_kg} kg"</li>
    <li><i class="short"></i>"Short"</li>
    <li><i class="dot"></i>"A bunch is cut"</li>
    <li><i class="beer"></i>"Overripe, brewed as beer"</li>
  </ul>
}

pub fn describe(week: Int, load: Load) -> Text {
  var words = "{calendar.date(week)}: {load.carried} kg to market."
  for bunch in game.garden.family.bunches + outlook.forecast.bunches {
    if bunch.week == week {
      name = clump.name(game.garden.stem(bunch.stem).clump)
      words += " {name} gives {bunch.kg} kg{calendar.unless_ripe(bunch.weeks_late)}."
    }
  }

  for top_up in game.garden.family.top_ups {
    if top_up.week == week { words += " Topped up with {top_ups.describe(top_up)}." }
  }

  if load.brewed > 0 { words += " {load.brewed} kg goes to beer." }
  words
}
