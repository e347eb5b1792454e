// The forecasts that the page shows.
import ./considering
import ./game
import ./rules/deciding
import ./rules/forecast { Prospect }
import ./rules/tending { Move }
import ./rules/topping_up
import ./selection

pub live forecast = forecast.of(game.garden)

// The selected clump's undecided stems, which the panel draws in yellow. There are none after the
// end.
pub live undecided = game.garden.family.living_in(selection.clump)
  .filter(id => { not game.is_over and deciding.is_undecided(game.garden, id) })

// Each of these plays a year ahead, so they wait until time stands still.
live choices = if game.is_growing {
  List<Prospect>()
} else {
  @undecided.map(id => forecast.prospect(game.garden, id, @forecast))
}

// The cut that's planned on a stem's line, or those in a week's list.
pub live cuts: List<Prospect> = if considering.cut is some(cut) {
  [forecast.cut_prospect(game.garden, cut.stem, cut.week, @forecast)]
} else if considering.week is some(week) {
  forecast.cuts_for(game.garden, week, @forecast)
} else {
  []
}

// What One week would be short of, while this week's list is open. Later weeks can't be topped up.
pub live missing_kg: Int? = if considering.week == game.garden.week {
  topping_up.missing_kg(game.garden)
} else {
  none
}

live offered_top_ups = if @missing_kg is none {
  List<Prospect>()
} else {
  forecast.offered_top_ups(game.garden, @forecast)
}

// What would come of a move that the page is offering. A stem has only one cut on offer at a time.
pub fn prospect_of(move: Move) -> Prospect? {
  match move {
    :choose(id) => @choices.first_where(it => it.stem == id)
    :set_cut(id, _) => @cuts.first_where(it => it.stem == id)
    :top_up(id) => @offered_top_ups.first_where(it => it.stem == id)
    else => none
  }
}

// The change that the year ahead shows.
pub live preview: Prospect? = if considering.move is some(move) { prospect_of(move) } else { none }
