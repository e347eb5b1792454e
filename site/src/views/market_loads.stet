// The calendar of market loads: a row for each year, and a bar for each week.
import ../game
import ../rules/calendar { weeks_in_year }
import ../rules/market { Load, full_load_kg }
import ./bar_keys
import ./top_ups { TopUpList, TopUpMark }
import ./year_ahead { Legend }

const column = 13
const bar_height = 50

pub view MarketLoads() {
  <section class="sheet market-loads">
    <dl class="totals">
      <div><dt>"Full loads"</dt><dd>"{game.totals.full} of {game.totals.weeks}"</dd></div>
      <div><dt>"Keza alone, by now"</dt><dd>{game.kezas_full_loads}</dd></div>
      <div><dt>"Carried"</dt><dd>"{game.totals.carried.with_commas()} kg"</dd></div>
      <div><dt>"Brewed as beer"</dt><dd>"{game.totals.brewed.with_commas()} kg"</dd></div>
    </dl>
    <div class="years">
      <svg class="months" viewBox="0 0 {weeks_in_year * column} 14" aria-hidden="true">
        for week in 0..weeks_in_year {
          if calendar.starts_month(week) {
            <text x={week * column + 1} y="11">{calendar.month(week).label}</text>
          }
        }
      </svg>
      for year in 0..calendar.years { <Year first={year * weeks_in_year}/> }
    </div>
    <Legend/>
    <TopUpList top_ups={game.garden.family.top_ups}/>
  </section>
}

view Year(first: Int) {
  live played = game.loads.size
  live totals = market.totals(game.loads[min(first, @played)..min(first + weeks_in_year, @played)])

  <p class="year">
    <strong>"Year {calendar.year(first)}"</strong>
    if @totals.weeks > 0 { <span>" {@totals.full} full"</span> }
  </p>
  <svg
    viewBox="0 0 {weeks_in_year * column} {bar_height + 7}"
    role="group"
    aria-label="The loads of year {calendar.year(first)}"
  >
    for at in 0..weeks_in_year {
      <g class="week" transform="translate({at * column + 1} 7)">
        <rect class="hollow" width={column - 2} height={bar_height} rx="2"/>
        if game.loads.get(first + at) is some(load) { <Ride week={first + at} load={load}/> }
      </g>
    }
  </svg>
}

view Ride(week: Int, load: Load) {
  live height = load.carried * bar_height / full_load_kg
  live words = year_ahead.describe(week, load)

  <g
    class="ride"
    role="img"
    aria-label={@words}
    data-tip={@words}
    tabindex={bar_keys.tab_index(week)}
    on.keydown={bar_keys.press(event, ".market-loads .ride", week, game.loads.size)}
  >
    <rect class="played" width={column - 2} height={bar_height} rx="2"/>
    <rect
      class={if load.is_full() { "carried full" } else { "carried short" }}
      y={bar_height - @height}
      width={column - 2}
      height={@height}
      rx="2"
    />
    if load.brewed > 0 {
      <rect class="beer" y="-6" width={column - 2} height="4" rx="2"/>
    }
    if load.cut > 0 {
      <circle class="cut" cx="5.5" cy={bar_height - 7} r="2.5"/>
    }
    if load.topped_up > 0 { <TopUpMark x={5.5} y={F64(bar_height - 18)}/> }
  </g>
}
