// The bicycle's loads from a few weeks ago to a year ahead, with a pin at each shoot's harvest.
import ../considering
import ../game
import ../outlook
import ../rules/calendar
import ../rules/clump
import ../rules/market { Load, full_load_kg }
import ../rules/stem { moving_setback }
import ./bar_keys
import ./top_ups { TopUpList, TopUpMark }
import ./week_list { WeekList }

const weeks_behind = 3
const weeks_shown = 62
const column = 14
const floor = 112
const pixels_per_kg = 2

fn left_of(week: Int) -> Int { (week - game.garden.week + weeks_behind) * column }

pub view YearAhead() {
  live loads = outlook.forecast.loads
  live first = max(game.garden.week - weeks_behind, 0)
  live end = min(game.garden.week - weeks_behind + weeks_shown, @loads.size)

  <section id="year-ahead" class="year-ahead">
    <header>
      <h2>"The year ahead"</h2>
      <p>"Pick a week to cut a bunch for it."</p>
      <Legend/>
    </header>
    <svg viewBox="0 0 {weeks_shown * column} 140" role="group" aria-label="Loads in the year ahead">
      for week in @first..@end {
        <Week
          week={week}
          load={@loads[week]}
          tabindex={bar_keys.tab_index(week - @first)}
          on.keydown={bar_keys.press(event, ".year-ahead .week", week - @first, @end - @first)}
        />
      }
      <path class="now" d="M{left_of(game.garden.week)} 30V{floor + 8}"/>
      <text class="now-label" x={left_of(game.garden.week)} y="24">"now"</text>
      for at, id in outlook.undecided.sorted_by(id => pinned_week(id)) key id {
        <Pin id={id} is_raised={at % 2 == 1}/>
      }
    </svg>
    <TopUpList top_ups={game.garden.family.top_ups.filter(it => it.week >= @first)}/>
    if considering.week is some(week) { <WeekList week={week} load={@loads[week]} end={@end}/> }
  </section>
}

pub view Legend() {
  <ul class="legend">
    <li><i class="full"></i>"Full load, {full_load_kg} kg"</li>
    <li><i class="short"></i>"Short"</li>
    <li><i class="dot"></i>"A bunch is cut"</li>
    <li><i class="beer"></i>"Overripe, brewed as beer"</li>
  </ul>
}

view Week(week: Int, load: Load, ...g) {
  live words = describe(week, load)
  live with_shoot = outlook.preview?.forecast.loads[week].carried else load.carried
  live brewed = outlook.preview?.forecast.loads[week].brewed else load.brewed
  live is_past = week < game.garden.week

  fn pick() {
    if not @is_past { considering.pick_week(week) }
  }

  // allow(a11y): A coming week is a button, and the caller gives it its tabindex.
  <g
    id="week-{week}"
    class="week"
    class.past={@is_past}
    transform="translate({left_of(week)} 0)"
    role={if @is_past { "img" } else { "button" }}
    aria-label={@words}
    aria-expanded={if @is_past { none } else { week == considering.week }}
    data-tip={@words}
    on.click={pick()}
    on.keydown.enter.prevent={if not event.repeat { pick() }}
    on.keydown.space.prevent={if not event.repeat { pick() }}
    ...
  >
    <Bar class="hollow" kg={full_load_kg}/>
    if @with_shoot > load.carried { <Bar class="gained" kg={@with_shoot}/> }
    <Bar class={if load.is_full() { "carried full" } else { "carried short" }} kg={load.carried}/>
    if @with_shoot < load.carried {
      <Bar class="lost" kg={load.carried - @with_shoot} above={@with_shoot}/>
    }
    if @brewed > 0 {
      height = min(2 + @brewed / 3, 12)
      <rect
        class="beer"
        x="1"
        y={floor - 2 - full_load_kg * pixels_per_kg - height}
        width={column - 2}
        height={height}
        rx="2"
      />
    }
    if load.cut > 0 {
      <circle class="cut" cx={column / 2} cy={floor - 7} r="2.5"/>
    }
    if load.topped_up > 0 { <TopUpMark x={F64(column) / 2.0} y={F64(floor - 18)}/> }
    <rect class="season {calendar.season(week).name}" y={floor + 3} width={column} height="4"/>
    <rect class="column" y={floor - 68} width={column} height="78" rx="3"/>

    // A name in the last two columns would be cut off.
    if calendar.starts_month(week) and left_of(week) < (weeks_shown - 2) * column {
      <text x="1" y={floor + 22}>{calendar.month(week).label}</text>
    }
  </g>
}

view Bar(kg: Int, above: Int = 0, ...rect) {
  <rect
    x="1"
    y={floor - (above + kg) * pixels_per_kg}
    width={column - 2}
    height={kg * pixels_per_kg}
    rx="2"
    ...
  />
}

pub fn describe(week: Int, load: Load) -> Text {
  var words = "{calendar.date(week)}: {load.carried} kg to market."
  for bunch in game.garden.family.bunches + outlook.forecast.bunches {
    if bunch.week == week {
      name = clump.name(game.garden.stem(bunch.stem).clump)
      words += " {name} gives {bunch.kg} kg{calendar.unless_ripe(bunch.weeks_late)}."
    }
  }

  for top_up in game.garden.family.top_ups {
    if top_up.week == week { words += " Topped up with {top_ups.describe(top_up)}." }
  }

  if load.brewed > 0 { words += " {load.brewed} kg goes to beer." }
  words
}

fn pinned_week(id: Int) -> Int {
  game.garden.stem(id).due + if considering.planting?.stem == id { moving_setback } else { 0 }
}

// Sisters can be due only a week apart, so their pins take turns to stand taller.
view Pin(id: Int, is_raised: Bool) {
  live due = pinned_week(id)
  live top = if is_raised { 13 } else { 34 }

  if @due < calendar.last_week {
    <g
      class="pin"
      class.lit={considering.card == id}
      transform="translate({left_of(@due) + column / 2} 0)"
    >
      <path d="M0 {@top}V{floor}"/>
      <circle cy={@top} r="12"/>
      <text y={@top + 4}>{game.tags[id].text()}</text>
    </g>
  }
}
