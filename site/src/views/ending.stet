// The result, which takes the place of the year ahead once there isn't one.
import ../game
import ../rules/calendar
import ../rules/clump
import ../selection
import ./start_over { StartOver }

pub view Ending() {
  var is_starting_over = false
  live clumps = game.garden.clumps
  live furthest =
    game.garden.clump_ids().max_by(id => @clumps[id].meters_walked(calendar.last_week)) else 0

  <section class="sheet ending" role="status">
    <div>
      <h2>"You filled the bicycle in {game.totals.full} of {calendar.last_week} weeks."</h2>
      <p>
        "{against_keza(game.totals.full - game.kezas_full_loads)} {clump.name(@furthest)} walked "
        "furthest, at {@clumps[@furthest].meters_walked(calendar.last_week).to_fixed(1)} m."
      </p>
    </div>
    <div class="row">
      <button on.click={selection.show(:market_loads)}>"See the loads"</button>
      <button on.click={selection.show(:wanderings)}>"See the map"</button>
      <button class="primary" on.click={@is_starting_over = true}>"Play again"</button>
    </div>
  </section>
  if @is_starting_over { <StartOver on.close={@is_starting_over = false}/> }
}

fn against_keza(lead: Int) -> Text {
  if lead == 0 { return "That's just what Keza would have managed alone." }
  "That's {lead.abs()} {if lead > 0 { "more" } else { "fewer" }} than Keza would have managed alone."
}

expect against_keza(40) == "That's 40 more than Keza would have managed alone."
expect against_keza(-1) == "That's 1 fewer than Keza would have managed alone."
