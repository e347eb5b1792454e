import test_tabs { css, open_tab }
import ./helpers { go_to, pass_weeks, text_of }

with test_tabs

test "a letter chooses nothing in a clump that isn't waiting, though its shoots have cards" {
  tab = open_tab("/")
  tab.click("Ukwezi")
  expect text_of(tab, ".shoot-card :is(.tag, .verdict)")
    .starts_with("6A | +1 full load | 6B | 1 kg to beer")
  tab.click("Isaro")
  expect not tab.texts(css(".marker.waiting")).has("Isaro")
  cards = text_of(tab, ".shoot-card :is(.tag, .verdict)")
  expect cards.starts_with("6A | part of a load")
  tab.press("a")
  expect tab.count(css(".shoot-card")) == 3 and tab.is_disabled("Undo")
  expect text_of(tab, ".shoot-card :is(.tag, .verdict)") == cards
}

test "a letter that two waiting shoots share chooses the elder" {
  set_time_limit(120s)
  tab = open_tab("/")
  pass_weeks(tab, 17)
  go_to(tab, "Imvura")
  expect ["6B", "7B"].all(tag => tab.texts(css(".shoot-card .tag")).has(tag))
  for target in ["How to play", "Keyboard shortcuts"] { tab.click(target) }
  expect tab.has_text(css(".guide details"), "Choose 6B")
  expect not tab.has_text(css(".guide details"), "Choose 7B")
  tab.click("Back to the garden")
  tab.press("b")
  expect tab.texts(css(".settled .tag")).has("6B") and not tab.texts(css(".stems .tag")).has("6C")
  expect tab.texts(css(".shoot-card .tag")).sorted() == ["7A", "7B", "7C", "7D", "7E"]
  expect text_of(tab, ".prompt") == "Which shoot will succeed 6A?"
}
