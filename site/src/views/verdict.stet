// What a choice would do for the bicycle, in a few words.
import ../game
import ../rules/calendar
import ../rules/forecast { Prospect }
import ../rules/harvesting

pub view ShootVerdict(prospect: Prospect) {
  // Even a shoot that never reaches a market can win or lose a load, by what its clump eats.
  if prospect.more_full_loads != 0 {
    <FullLoads gain={prospect.more_full_loads}/>
  } else if not harvesting.can_reach_market(game.garden, prospect.stem) {
    <span class="verdict">"after the end"</span>
  } else if game.garden.stem(prospect.stem).due >= calendar.last_week {
    <span class="verdict">"only if cut green"</span>
  } else if prospect.more_brewed > 0 {
    <span class="verdict glut">"{prospect.more_brewed} kg to beer"</span>
  } else if prospect.more_carried > 0 {
    <span class="verdict">"part of a load"</span>
  } else {
    <span class="verdict">"no gain"</span>
  }
}

pub view FullLoads(gain: Int) {
  live loads = gain.abs().with_noun("full load", "full loads")

  <span class="verdict" class.good={gain > 0} class.loss={gain < 0}>
    if gain > 0 { "+{@loads}" } else if gain < 0 { "−{@loads}" } else { "no load gained" }
  </span>
}
