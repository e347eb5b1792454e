// What the player has to be told, whichever picture is showing.
import ../game

pub view Notice() {
  if game.has_lost_save {
    <div class="alert warning" role="alert">
      <p>"Your saved game couldn't be read, so this is a new garden."</p>
      <button class="small" on.click={game.dismiss_lost_save()}>"Dismiss"</button>
    </div>
  }
  if game.has_died_out {
    <div class="alert warning" role="alert">
      <p>
        "The garden has died out. "
        if game.history.can_undo() {
          "Go back with Undo, or press Start over."
        } else {
          "Press Start over to play again."
        }
      </p>
    </div>
  }
}
