// The bunches that could be cut in the week that's been picked in the year ahead.
import widgets/floating
import ../cutting
import ../game
import ../outlook
import ../rules/calendar
import ../rules/clump
import ../rules/forecast { Prospect }
import ../rules/market { Load }
import ./verdict { FullLoads }

// It floats clear of the calendar, which shows what each cut would change. `end` is the first week
// that the calendar doesn't have.
pub view WeekList(week: Int, load: Load, end: Int) {
  task close_on_a_press_elsewhere {
    await Window.wait_for_press_outside(".year-ahead")
    cutting.cancel()
  }

  <floating.Panel
    id="week-list"
    anchor={:element(".year-ahead")}
    placement={floating.Placement { side: :top }}
    popup_class="week-list"
    on.placed={Window.focus("week-list-title")}
  >
    <div role="group" aria-labelledby="week-list-title">
      <hgroup aria-live="polite">
        <h3 id="week-list-title" tabindex="-1">"Cut for {calendar.date(week)}"</h3>
        <p>"{load.carried} kg goes to market as things stand."</p>
      </hgroup>
      if outlook.cuts.is_empty() {
        <p class="none" role="status">
          "No {if load.cut > 0 { "other bunch" } else { "bunch" }} can be cut then."
        </p>
      } else {
        <ul>
          for cut in outlook.cuts key (week, cut.stem) { <Row cut={cut} week={week}/> }
        </ul>
      }

      // A bar is narrower than a finger, so these put a near miss right.
      <footer>
        <Step label="Earlier week" to={week - 1} end={end}/>
        <Step label="Later week" to={week + 1} end={end}/>
        <button class="small ghost end" on.click={cutting.go_back()}>"Close"</button>
      </footer>
    </div>
  </floating.Panel>
}

// It keeps the focus at either end of the calendar, which a disabled button wouldn't.
view Step(label: Str, to: Int, end: Int) {
  live is_coming = game.garden.week <= to < end

  <button
    class="small ghost"
    aria-disabled={not @is_coming}
    on.click={if @is_coming { cutting.pick_week(to) }}
  >
    {label}
  </button>
}

view Row(cut: Prospect, week: Int) {
  live stem = game.garden.stem(cut.stem)
  live name = "{clump.name(@stem.clump)}'s {game.tags[cut.stem].text()}"

  <li
    on.pointermove={cutting.point_at(cut.stem)}
    on.pointerleave={cutting.point_at(none)}
    on.focusin={cutting.point_at(cut.stem)}
    on.focusout={cutting.point_at(none)}
  >
    <div>
      <strong>{@name}</strong>
      <small>"about {cut.kg} kg, {calendar.timing(week - @stem.due)}"</small>
    </div>
    <FullLoads gain={cut.more_full_loads}/>
    <button
      class="small"
      class.primary={cut.more_full_loads > 0}
      aria-label="Set {@name}"
      on.click={
        cutting.go_back()
        game.play(:set_cut(cut.stem, week))
      }
    >
      "Set"
    </button>
  </li>
}
