// The top-ups that have been made, for the calendars and the family tree.
import ../game
import ../rules/calendar
import ../rules/clump
import ../rules/family { TopUp }

// They're written out, since a finger gets no tooltip. The heading doubles as the mark's legend.
pub view TopUpList(top_ups: [TopUp]) {
  if top_ups.is_empty() { return }

  <div class="top-ups">
    <strong>
      <svg viewBox="-5 -5 10 10" aria-hidden="true"><TopUpMark x={0.0} y={0.0}/></svg> "Top-ups"
    </strong>
    <ul>
      for at, top_up in top_ups key at {
        <li>"{calendar.date(top_up.week)}: {describe(top_up)}"</li>
      }
    </ul>
  </div>
}

pub view TopUpMark(x: F64, y: F64) {
  <path class="top-up-mark" d="M{x} {y}m0-4.5l4.5 4.5-4.5 4.5-4.5-4.5z"/>
}

pub fn describe(top_up: TopUp) -> Text {
  name = clump.name(game.garden.stem(top_up.stem).clump)
  "{top_up.kg} kg from {name}'s {game.tags[top_up.stem].text()}"
}
