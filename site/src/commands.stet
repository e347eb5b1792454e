// The keyboard's shortcuts.
import widgets/shortcuts { Command }
import ./considering
import ./game
import ./rules/deciding
import ./selection

pub type Action = choose(stem: Int) | grow | one_week | next | previous | undo | cancel

pub live all = choices() + [
  Command { id: Action.grow, label: "Grow on, or pause", keys: "g" },
  Command { id: Action.one_week, label: "One week", keys: "w" },
  Command { id: Action.next, label: "Next clump", keys: "n" },
  Command { id: Action.previous, label: "Previous clump", keys: "p" },
  Command { id: Action.undo, label: "Undo", keys: "mod+z" },
  Command { id: Action.cancel, label: "Cancel moving a shoot or a cut", keys: "escape" },
]

// A shoot is chosen by the letter in its tag. A thicket's later letters have other uses.
fn choices() -> List<Command<Action>> {
  deciding.candidates(game.garden, selection.clump)
    .filter(id => game.tags[id].order < 6)
    .map(id => {
      tag = game.tags[id]
      Command {
        id: Action.choose(id),
        label: "Choose {tag.text()}",
        keys: tag.letter().lower_ascii(),
      }
    })
}

// A key that's held down would otherwise go on to choose in the next clump too, or grow on past the
// next choice.
pub fn run(action: Action, is_repeat: Bool) {
  match action {
    :choose(stem) => if not is_repeat { game.play(:choose(stem)) }
    :grow => if not is_repeat { game.start_or_stop_growing() }
    :one_week => game.play(:wait)
    :next => selection.step(true)
    :previous => selection.step(false)
    :undo => game.take_back()
    :cancel => considering.go_back()
  }
}
