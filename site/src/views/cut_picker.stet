// The part of a flowered stem's line where its week is picked, looked at and set.
import ../cutting
import ../game
import ../outlook
import ../rules/calendar
import ../rules/tending
import ./verdict { FullLoads }

pub view CutPicker(id: Int) {
  live stem = game.garden.stem(id)
  live tag = game.tags[id].text()
  live weeks = tending.cut_weeks(game.garden, id)
  live planned = if cutting.plan?.stem == id { cutting.plan?.week } else { none }

  if @weeks.is_empty() { return }

  // Set and Cancel leave the focus here, since the field would keep the shortcuts' keys to itself.
  <div id="cut-{id}" class="cut-picker" tabindex="-1">
    <label>
      "Cut on"
      <select
        aria-label="Cut {@tag} on"
        value={@planned else @stem.cut_week()}
        on.change={
          cutting.consider(id, value)
          Window.scroll_into_view("cut-{id}")
        }
      >
        for week in @weeks {
          <option value={week}>"{calendar.date(week)}, {calendar.timing(week - @stem.due)}"</option>
        }
      </select>
    </label>
    <div class="plan">
      <div role="status">
        if @planned is not none and outlook.planned_cut is some(prospect) {
          "about {prospect.kg} kg · " <FullLoads gain={prospect.more_full_loads}/>
        }
      </div>
      if @planned is some(week) {
        <button
          class="small primary"
          aria-label="Set {@tag}"
          on.click={
            game.play(:set_cut(id, week))
            Window.focus("cut-{id}")
          }
        >
          "Set"
        </button>
        <button
          class="small ghost"
          on.click={
            cutting.cancel()
            Window.focus("cut-{id}")
          }
        >
          "Cancel"
        </button>
      }
    </div>
  </div>
}
