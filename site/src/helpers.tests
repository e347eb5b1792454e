// What the page tests share.
import test_tabs { BrowserTab, css }
import ./game
import ./rules/garden { Garden }
import ./rules/opening
import ./rules/tending { Move }

// The garden that the page should be showing after these moves.
pub fn garden_after(moves: [Move]) -> Garden {
  var garden = opening.open(game.first_seed)
  for move in moves { expect tending.play(edit garden, move) }
  garden
}

pub fn weeks(count: Size) -> List<Move> { List.filled(count, Move.wait) }

pub fn text_of(tab: BrowserTab, selector: Str) -> Text { tab.texts(css(selector)).join(" | ") }
