// The bunches that could be cut in the week that's been picked in the year ahead. If that's this
// week, they could also top up its load.
import icons { Icon }
import widgets/floating
import ../considering
import ../game
import ../outlook
import ../rules/calendar
import ../rules/clump
import ../rules/family { TopUpKg }
import ../rules/forecast { Prospect }
import ../rules/market { Load, full_load_kg }
import ../rules/tending { Move }
import ./verdict { FullLoads }
import ./week_steps { WeekSteps }

// If there's room, it floats clear of the calendar, which shows what each cut would change. `end`
// is the first week that the calendar doesn't have.
pub view WeekList(week: Int, load: Load, end: Int) {
  live sent = outlook.missing_kg.map(kg => full_load_kg - kg) else load.carried

  task close_on_a_press_elsewhere {
    await Window.wait_for_press_outside(".year-ahead")
    considering.drop_plan()
  }

  <floating.Panel
    id="week-list"
    anchor={:element(".year-ahead")}
    placement={floating.Placement { side: :top }}
    popup_class="week-list"
    on.placed={Window.focus("week-list-title")}
  >
    <div role="group" aria-labelledby="week-list-title">
      <hgroup aria-live="polite">
        <h3 id="week-list-title" tabindex="-1">"Cut for {calendar.date(week)}"</h3>
        <p>
          "{@sent} kg goes to market as things stand."
          if @sent != load.carried {
            " The year ahead shows {load.carried} kg, since it counts on Keza's thinning."
          }
        </p>
      </hgroup>
      if outlook.cuts.is_empty() {
        <p class="none" role="status">
          "No {if load.cut > 0 { "other bunch" } else { "bunch" }} can be cut then."
        </p>
      } else {
        <div class="rows" key={week}>
          <ul>
            for cut in outlook.cuts key cut.stem { <Row cut={cut} week={week}/> }
          </ul>
          <p class="more" aria-hidden="true"><Icon name={icons.chevron_down}/>"More below"</p>
        </div>
      }
      <footer>
        <WeekSteps
          week={week}
          first={game.garden.week}
          end={end}
          on.step={considering.pick_week(value)}
        />
        <button class="small ghost end" on.click={considering.go_back()}>"Close"</button>
      </footer>
    </div>
  </floating.Panel>
}

view Row(cut: Prospect, week: Int) {
  live stem = game.garden.stem(cut.stem)
  live name = "{clump.name(@stem.clump)}'s {game.tags[cut.stem].text()}"

  <li>
    <Offer move={:set_cut(cut.stem, week)} gain={cut.more_full_loads} verb="Set" object={@name}>
      <strong>{@name}</strong>
      <small>"about {cut.kg} kg, {calendar.timing(week - @stem.due)}"</small>
    </Offer>
    <TopUpOffer stem={cut.stem} name={@name}/>
  </li>
}

view TopUpOffer(stem: Int, name: Str) {
  kg = TopUpKg.of(outlook.missing_kg else return) else return

  if outlook.prospect_of(:top_up(stem)) is some(top_up) {
    <Offer move={:top_up(stem)} gain={top_up.more_full_loads} verb="Top up" object="from {name}">
      <small>"or take {kg} kg, leaving about {top_up.kg} kg"</small>
    </Offer>
  } else {
    <small class="too-small">"too small to spare {kg} kg for a top-up"</small>
  }
}

// One thing that can be done with a bunch. A finger can't point, so a tap on its words gives it the
// focus, which previews it too.
view Offer(move: Move, gain: Int, verb: Str, object: Str, children: view()) {
  <div
    class="offer"
    tabindex="-1"
    on.pointermove={considering.point_at_offer(move)}
    on.pointerleave={considering.point_at_offer(none)}
    on.focusin={considering.point_at_offer(move)}
    on.focusout={considering.point_at_offer(none)}
  >
    <div>children()</div>
    <FullLoads gain={gain}/>
    <button
      class="small"
      class.primary={gain > 0}
      aria-label="{verb} {object}"
      on.click={
        considering.go_back()
        game.play(move)
      }
    >
      {verb}
    </button>
  </div>
}
