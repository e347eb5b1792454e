import test_tabs { css, open_tab }
import ./game
import ./rules/opening

with test_tabs

test "the hillside shows each living stem, and a bud on each that has flowered" {
  tab = open_tab("/")
  living = opening.open(game.first_seed).family.stems.filter(stem => stem.is_living())
  expect tab.count(css(".hillside .plant")) == living.size
  expect tab.count(css(".hillside .bud")) == living.count(stem => stem.due <= 20)
}
