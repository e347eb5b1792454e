import widgets/dialog
import ../game

pub view StartOver(on.close) {
  fn start(seed: Int) {
    game.start_over(seed)
    on.close()
  }

  <dialog.Dialog aria-label="Start over" on.close={on.close()}>
    <h2>"Start over?"</h2>
    <p>
      "This garden will be replaced. Undo can bring it back until you leave the page, or play in "
      "another tab."
    </p>
    <div class="row">
      <button class="primary" on.click={start(Random.below(1_000_000_000))}>
        "A new hillside"
      </button>
      <button on.click={start(game.diary.seed)}>"The same hillside"</button>
      <button class="ghost" autofocus on.click={on.close()}>"Keep playing"</button>
    </div>
  </dialog.Dialog>
}
