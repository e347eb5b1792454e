// The date, the score, and the buttons that move time.
import icons { Icon }
import ./guide { Guide }
import ./notice { Notice }
import ./start_over { StartOver }
import ../game
import ../rules/calendar

type Dialog = guide | start_over

pub view Header() {
  var dialog: Dialog? = none
  live week = game.garden.week
  live season = calendar.season(@week)

  fn open(which: Dialog) {
    game.pause()
    @dialog = which
  }

  <header>
    <h1><Icon name={icons.banana}/>"The Walking Banana Garden"</h1>
    <dl>
      <div>
        if game.is_over {
          <dt>"The last market has closed"</dt>
          <dd id="date">"Five years on"</dd>
        } else {
          <dt id="season">"{@season.local_name}, the {@season.label}"</dt>
          <dd id="date">"{calendar.date(@week)} of {calendar.years}"</dd>
        }
      </div>
      <div>
        <dt>"Full loads"</dt>
        <dd id="score">"{game.totals.full} in {game.totals.weeks.with_noun("week", "weeks")}"</dd>
      </div>
    </dl>
    <div class="menu">
      <button class="ghost" on.click={open(:guide)}>"How to play"</button>
      <button class="ghost" on.click={open(:start_over)}>"Start over"</button>
    </div>
    <div class="controls">
      <button class="ghost" disabled={not game.history.can_undo()} on.click={game.take_back()}>
        "Undo"
      </button>
      <button disabled={game.is_over} on.click={game.play(:wait)}>"One week"</button>
      <GrowButton/>
    </div>
    <Notice/>
  </header>
  if @dialog == :guide { <Guide on.close={@dialog = none}/> }
  if @dialog == :start_over { <StartOver on.close={@dialog = none}/> }
}

// It stands out only when no clump is waiting for a choice.
view GrowButton() {
  <button
    id="grow"
    class.primary={game.waiting.is_empty()}
    disabled={game.is_over}
    on.click={game.start_or_stop_growing()}
  >
    if game.is_growing {
      <Icon name={icons.pause}/>
      "Pause"
    } else {
      <Icon name={icons.play}/>
      "Grow on"
    }
  </button>
}
