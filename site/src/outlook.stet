// The forecasts that the page shows.
import ./cutting
import ./game
import ./planting
import ./rules/deciding
import ./rules/forecast { Prospect }
import ./rules/topping_up
import ./selection

pub live forecast = forecast.of(game.garden)

// The selected clump's undecided stems, which the panel draws in yellow. There are none after the
// end.
pub live undecided = game.garden.family.living_in(selection.clump)
  .filter(id => { not game.is_over and deciding.is_undecided(game.garden, id) })

// Each of these plays a year ahead, so they wait until time stands still.
pub live prospects = if game.is_growing {
  List<Prospect>()
} else {
  @undecided.map(id => forecast.prospect(game.garden, id, @forecast))
}

pub live planned_cut =
  cutting.plan.map(plan => forecast.cut_prospect(game.garden, plan.stem, plan.week, @forecast))

pub live cuts = if cutting.picked_week is some(week) {
  forecast.cuts_for(game.garden, week, @forecast)
} else {
  List<Prospect>()
}

// What One week would be short of, while this week's list is open. Later weeks can't be topped up.
pub live missing_kg: Int? = if cutting.picked_week == game.garden.week {
  topping_up.missing_kg(game.garden)
} else {
  none
}

pub live offered_top_ups = if @missing_kg is none {
  List<Prospect>()
} else {
  forecast.offered_top_ups(game.garden, @forecast)
}

// The change that the year ahead shows. A cut comes first, since its field's list can close with
// the pointer over a card.
pub live preview: Prospect? = if @planned_cut is some(cut) {
  cut
} else if cutting.pointed_move is some(:set_cut(id, _)) {
  @cuts.first_where(it => it.stem == id)
} else if cutting.pointed_move is some(:top_up(id)) {
  @offered_top_ups.first_where(it => it.stem == id)
} else {
  // A shoot that's being moved wouldn't fruit where its card says.
  @prospects.first_where(it => it.stem == selection.stem and it.stem != planting.plan?.stem)
}

pub fn prospect_of(stem: Int) -> Prospect? { @prospects.first_where(it => it.stem == stem) }
