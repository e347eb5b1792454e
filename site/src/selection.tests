import test_tabs { css, open_tab }
import ./helpers { go_to, pass_weeks, text_of }

with test_tabs

test "N and P pass over a clump that has died out, but Families and the map still have it" {
  set_time_limit(120s)
  tab = open_tab("/")
  for tag in ["6A", "6B", "6C"] { tab.click("Mulch {tag}") }
  pass_weeks(tab, 20)
  go_to(tab, "Izuba")
  tab.press("n")
  expect text_of(tab, "aside h2") == "Ukwezi"
  tab.press("p")
  expect text_of(tab, "aside h2") == "Izuba"

  tab.click("Families")
  expect tab.texts(css("tbody td"))[8..11] == ["Imvura", "1", "56 kg"]
  tab.click("Imvura")
  expect text_of(tab, "aside .empty") == "This clump has died out. Its trail is still on the map."
  tab.click("Wanderings")
  expect tab.count(css(".wanderings .cross")) == 1
  expect tab.texts(css(".wanderings .name")).has("Imvura 3.4 m")
}
