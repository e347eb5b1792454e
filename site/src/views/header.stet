// The date, the score, and the buttons that move time.
import icons { Icon }
import ./start_over { StartOver }
import ../game
import ../rules/calendar

pub view Header() {
  var is_starting_over = false
  live week = game.garden.week
  live season = calendar.season(@week)

  <header>
    <h1><Icon name={icons.banana}/>"The Walking Banana Garden"</h1>
    <dl>
      <div>
        if game.is_over {
          <dt>"The last market has closed"</dt>
          <dd id="date">"Five years on"</dd>
        } else {
          <dt id="season">"{@season.local_name}, the {@season.label}"</dt>
          <dd id="date">"{calendar.date(@week)} of {calendar.years}"</dd>
        }
      </div>
      <div>
        <dt>"Full loads"</dt>
        <dd id="score">"{game.totals.full} in {game.totals.weeks.with_noun("week", "weeks")}"</dd>
      </div>
    </dl>
    <div class="controls">
      <button
        class="ghost icon"
        aria-label="Start over"
        data-tip="Start over"
        on.click={
          game.pause()
          @is_starting_over = true
        }
      >
        <Icon name={icons.sprout}/>
      </button>
      <button
        class="ghost icon"
        aria-label="Undo"
        data-tip="Undo"
        disabled={not game.history.can_undo()}
        on.click={game.take_back()}
      >
        <Icon name={icons.undo_2}/>
      </button>
      <button disabled={game.is_over} on.click={game.play(:wait)}>"One week"</button>
      <GrowButton/>
    </div>
  </header>
  if @is_starting_over { <StartOver on.close={@is_starting_over = false}/> }
}

// It stands out only when no clump is waiting for a choice.
view GrowButton() {
  <button
    id="grow"
    class.primary={game.waiting.is_empty()}
    disabled={game.is_over}
    on.click={game.start_or_stop_growing()}
  >
    if game.is_growing {
      <Icon name={icons.pause}/>
      "Pause"
    } else {
      <Icon name={icons.play}/>
      "Grow on"
    }
  </button>
}
