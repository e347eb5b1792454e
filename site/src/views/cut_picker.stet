// The part of a flowered stem's line where its week is picked, looked at and set.
import ../considering
import ../game
import ../outlook
import ../rules/calendar
import ../rules/harvesting
import ./verdict { FullLoads }

pub view CutPicker(id: Int) {
  live stem = game.garden.stem(id)
  live tag = game.tags[id].text()
  live weeks = harvesting.cut_weeks(game.garden, id)
  live planned = if considering.cut?.stem == id { considering.cut?.week } else { none }

  if @weeks.is_empty() { return }
  <div id="cut-{id}" class="cut-picker" tabindex="-1">
    <label>
      "Cut on"
      <select
        aria-label="Cut {@tag} on"
        value={@planned else @stem.cut_week()}
        on.change={
          considering.plan_cut(id, value)
          Window.scroll_into_view("year-ahead")
          Window.scroll_into_view("cut-{id}")
        }
      >
        for week in @weeks {
          <option value={week}>"{calendar.date(week)}, {calendar.timing(week - @stem.due)}"</option>
        }
      </select>
    </label>
    <div class="plan">
      <div role="status">
        if @planned is some(week) and outlook.prospect_of(:set_cut(id, week)) is some(prospect) {
          "about {prospect.kg} kg · " <FullLoads gain={prospect.more_full_loads}/>
        }
      </div>
      if @planned is some(week) {
        <button
          class="small primary"
          aria-label="Set {@tag}"
          on.click={
            considering.go_back()
            game.play(:set_cut(id, week))
          }
        >
          "Set"
        </button>
        <button class="small ghost" on.click={considering.go_back()}>"Cancel"</button>
      }
    </div>
  </div>
}
