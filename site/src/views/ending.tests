import test_tabs { BrowserTab, css, open_tab, wait }
import ../helpers { garden_after, kezas_help, open_after, pass_weeks, text_of, weeks }
import ../rules/market

with test_tabs

test "the game stops after five years, gives its result, and can be played again" {
  set_time_limit(120s)
  tab = open_after(kezas_help() + weeks(258))
  tab.click("Grow on")
  wait(5s)
  garden = garden_after(kezas_help() + weeks(260))
  full = market.loads(garden.family.bunches, [], 260).count(load => load.carried == 25)
  meters = garden.clumps.map(it => it.meters_walked(260)).max() else 0.0
  expect text_of(tab, ".ending h2") == "You filled the bicycle in {full} of 260 weeks."
  expect text_of(tab, ".ending p").starts_with("That's just what Keza would have managed alone.")
  expect text_of(tab, ".ending p").ends_with("Igicu walked furthest, at {meters.to_fixed(1)} m.")
  expect garden.clumps[8].meters_walked(260) == meters
  expect tab.is_disabled("Grow on") and tab.is_disabled("One week")
  expect tab.count(css(".stems button")) == 0 and tab.count(css(".stems li")) > 0

  tab.press("w")
  expect text_of(tab, "#score") == "{full} in 260 weeks"
  tab.click("Play again")
  tab.click("The same hillside")
  expect text_of(tab, "#score") == "0 in 0 weeks" and tab.is_visible("Choose 6A")
}

test "five years of neglect fall far short of Keza, and the result leads to the loads and the map" {
  set_time_limit(960s)
  tab = open_tab("/")
  pass_weeks(tab, 260)
  expect text_of(tab, ".ending h2") == "You filled the bicycle in 17 of 260 weeks."
  expect text_of(tab, ".ending p")
    == "That's 117 fewer than Keza would have managed alone. Amahoro walked furthest, at 99.1 m."
  tab.click("See the loads")
  expect text_of(tab, ".market-loads .totals dd") == "17 of 260 | 134 | 1,577 kg | 0 kg"
  tab.click("See the map")
  expect text_of(tab, ".wanderings label") == "30 Dec, year 5"
}

test "after the last market, the panel gives only each stem's stage, in one color" {
  set_time_limit(120s)
  tab = open_after(kezas_help() + weeks(260))
  tab.click("Amahoro")
  expect text_of(tab, "#score") == "134 in 260 weeks"
  expect tab.texts(css(".stems .tag"))[..2] == ["15C", "16C"]
  expect tab.texts(css(".stems li p"))[..2] == ["Fruiting", "Growing"]
  expect not text_of(tab, "aside").contains("year 6")
  expect tab.count(css("aside .undecided")) == 0
}

// The tags that one part of the panel draws in yellow, and those that it draws in purple.
fn colors(tab: BrowserTab, part: Str) -> List<List<Text>> {
  ["undecided", "fruiting"].map(color => {
    tab.texts(css("{part}.{color}")).map(words => Text(words.cut(' ').0)).sorted()
  })
}

test "each stem has one color throughout the panel, and a date only while the game lasts" {
  set_time_limit(240s)
  (week, help) = each((0, []), (259, kezas_help()), (260, kezas_help()), (260, []))
  tab = open_after(help + weeks(week))
  for _ in 0..11 {
    expect colors(tab, ".crown") == colors(tab, ".stems .tag")
    expect colors(tab, ".food li") == colors(tab, ".stems .tag")
    for row in tab.texts(css(".stems li")) { expect row.contains(", year ") == (week < 260) }
    tab.press("n")
  }
}
