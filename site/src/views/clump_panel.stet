// The selected clump: where it stands, how it divides its food, and what can be done with it.
import icons { Icon }
import ./stem_list { StemList }
import ../game
import ../rules/clump
import ../rules/tending { Move }
import ../selection
import ./close_up { CloseUp }
import ./food_bar { FoodBar }

pub view ClumpPanel() {
  live id = selection.clump

  <aside aria-label="The selected clump">
    <Heading id={@id}/>
    if game.garden.clumps[@id].is_living() {
      <CloseUp id={@id}/>
      <FoodBar clump={@id}/>
      <StemList clump={@id}/>
      if not game.is_over { <Keza id={@id}/> }
    } else {
      <p class="empty">"This clump has died out. Its trail is still on the map."</p>
    }
  </aside>
}

view Heading(id: Int) {
  live meters = game.garden.clumps[id].meters_walked(game.garden.week)

  <header>
    <hgroup>
      <h2>{clump.name(id)}</h2>
      <p>"“{clump.meaning(id)}” · has walked {@meters.to_fixed(1)} m"</p>
    </hgroup>
    <button class="ghost icon" aria-label="Previous clump" on.click={selection.step(false)}>
      <Icon name={icons.chevron_left}/>
    </button>
    <button class="ghost icon" aria-label="Next clump" on.click={selection.step(true)}>
      <Icon name={icons.chevron_right}/>
    </button>
  </header>
}

view Keza(id: Int) {
  live living = game.garden.living_clumps()
  live has_all = @living.all(other => game.garden.clumps[other].is_helped)

  <footer>
    <p>"Your niece Keza can choose for you. She minds the soil, but never the calendar."</p>
    <label>
      <input
        type="checkbox"
        role="switch"
        key={id}
        checked={game.garden.clumps[id].is_helped}
        on.change={game.play(:ask_keza(id, checked))}
      />
      "Keza tends this clump"
    </label>
    <button
      class="small ghost"
      on.click={
        is_helped = not @has_all
        game.play_all(@living.map(other => Move.ask_keza(other, is_helped)))
      }
    >
      if @has_all { "Take them all back" } else { "Give her all" }
    </button>
  </footer>
}
