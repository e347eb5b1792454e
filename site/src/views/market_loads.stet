// The calendar of market loads: a row for each year, and a bar for each week.
import ../game
import ../rules/calendar { weeks_in_year }
import ../rules/market { Load, full_load_kg }
import ./bar_keys
import ./load_bar { Bar, Legend, LoadBar, Shape, full_height }
import ./top_ups { TopUpList }
import ./week_steps { WeekSteps }

const column = 13

// The rows are close together, so the beer's mark is always thin.
const shape = Shape {
  column,
  floor: full_height,
  room_above: 1,
  room_below: 1,
  thinnest_beer: 4,
  thickest_beer: 4,
}

pub view MarketLoads() {
  var picked: Int? = none

  fn pick(week: Int) {
    @picked = week
    Window.scroll_into_view("picked-week")
    Window.scroll_into_view("ride-{week}")
  }

  <section class="sheet market-loads">
    <dl class="totals">
      <div><dt>"Full loads"</dt><dd>"{game.totals.full} of {game.totals.weeks}"</dd></div>
      <div><dt>"Keza alone, by now"</dt><dd>{game.kezas_full_loads}</dd></div>
      <div><dt>"Carried"</dt><dd>"{game.totals.carried.with_commas()} kg"</dd></div>
      <div><dt>"Brewed as beer"</dt><dd>"{game.totals.brewed.with_commas()} kg"</dd></div>
    </dl>
    <div class="years">
      <svg class="months" viewBox="0 0 {weeks_in_year * column} 14" aria-hidden="true">
        for week in 0..weeks_in_year {
          if calendar.starts_month(week) {
            <text x={week * column + 1} y="11">{calendar.month(week).label}</text>
          }
        }
      </svg>
      for year in 0..calendar.years {
        <Year first={year * weeks_in_year} picked={@picked} on.pick={pick(value)}/>
      }
    </div>

    // A finger gets no tooltip. Undo can take back the week that was picked.
    if @picked is some(week) and game.loads.get(week) is some(load) {
      <div id="picked-week" class="picked-week" role="group" aria-label="The picked week">
        <div><WeekSteps week={week} first={0} end={game.loads.size} on.step={pick(value)}/></div>
        <p role="status">{load_bar.describe(week, load)}</p>
      </div>
    }
    <Legend/>
    <TopUpList top_ups={game.garden.family.top_ups}/>
  </section>
}

view Year(first: Int, picked: Int?, on.pick: Int) {
  live played = game.loads.size
  live totals = market.totals(game.loads[min(first, @played)..min(first + weeks_in_year, @played)])

  <p class="year">
    <strong>"Year {calendar.year(first)}"</strong>
    if @totals.weeks > 0 { <span>" {@totals.full} full"</span> }
  </p>
  <svg
    viewBox="0 0 {weeks_in_year * column} {full_height + 7}"
    role="group"
    aria-label="The loads of year {calendar.year(first)}"
  >
    for at in 0..weeks_in_year {
      week = first + at
      <g class="week" transform="translate({at * column} 7)">
        <Bar class="hollow faint" shape={shape} kg={full_load_kg}/>
        if game.loads.get(week) is some(load) {
          <Ride week={week} load={load} is_picked={week == picked} on.pick={on.pick(week)}/>
        }
      </g>
    }
  </svg>
}

view Ride(week: Int, load: Load, is_picked: Bool, on.pick) {
  // It's noted at the press, since a click doesn't tell a finger from a mouse in every browser.
  var is_mouse = false
  live words = load_bar.describe(week, load)

  // allow(a11y): A tap shows the words that the mouse and the keyboard get from the tooltip.
  <g
    id="ride-{week}"
    class="ride"
    role="img"
    aria-label={@words}
    aria-current={if is_picked { "true" } else { none }}
    data-tip={@words}
    data-allow-double-press=""
    tabindex={bar_keys.tab_index(week)}
    on.pointerdown={@is_mouse = not (event.touch or event.pen)}
    on.click={if not @is_mouse { on.pick() }}
    on.keydown={bar_keys.press(event, ".market-loads .ride", week, game.loads.size)}
  >
    <LoadBar
      load={load}
      would_carry={load.carried}
      would_brew={load.brewed}
      shape={shape}
      is_picked={is_picked}
    />
  </g>
}
