import test_tabs { BrowserTab, css, open_tab, wait }
import ../helpers {
  garden_after, go_to, kezas_help, open_after, pass_weeks, saved_moves, set_cut, text_of, weeks,
  year_ahead,
}
import ../rules/clump
import ../rules/market
import ../rules/tending

with test_tabs

fn offered(tab: BrowserTab, tag: Str) -> List<Text> {
  tab.texts(css("[aria-label='Cut {tag} on'] option"))
}

fn days(options: [Text]) -> List<Text> { options.map(it => Text(it.cut(',').0)) }

fn lines(tab: BrowserTab) -> List<Text> { tab.texts(css(".settled p")) }

test "Ingoma's 4C hangs two weeks, which thins its heir and fills another load" {
  set_time_limit(120s)
  tab = open_tab("/")
  tab.click("Ingoma")
  expect lines(tab)[0] == "Fruiting, due 21 Jan, year 1 · about 41 kg"
  expect lines(tab)[1].ends_with("about 45 kg")
  expect offered(tab, "4C") == [
    "7 Jan, year 1, two weeks early",
    "14 Jan, year 1, one week early",
    "21 Jan, year 1, ripe",
    "28 Jan, year 1, one week late",
    "4 Feb, year 1, two weeks late",
    "11 Feb, year 1, three weeks late",
    "18 Feb, year 1, four weeks late",
  ]

  tab.type("Cut 4C on", "4 Feb, year 1, two weeks late")
  expect tab.texts(css(".plan [role=status]"))[0] == "about 38 kg · +1 full load"
  expect tab.is_disabled("Undo")
  tab.click("Set 4C")
  expect lines(tab)[0] == "Fruiting, due 4 Feb, year 1, two weeks late · about 38 kg"
  expect lines(tab)[1].ends_with("about 43 kg") and not tab.is_visible("Set 4C")

  walked = text_of(tab, "aside hgroup p")
  pass_weeks(tab, 4)
  go_to(tab, "Ingoma")
  expect tab.texts(css(".settled .tag")) == ["4C", "5B"]
    and text_of(tab, "aside hgroup p") == walked
  pass_weeks(tab, 1)
  go_to(tab, "Ingoma")
  expect tab.texts(css(".settled .tag")) == ["5B"] and text_of(tab, "aside hgroup p") != walked
  expect year_ahead(tab)[2].starts_with("4 Feb, year 1: 25 kg to market. Ingoma gives 38 kg")
  pass_weeks(tab, 4)
  expect text_of(tab, "#score") == "5 in 9 weeks"
  expect text_of(open_after(weeks(9)), "#score") == "4 in 9 weeks"
}

test "Amahoro's 4C is cut six weeks early, which feeds its heir, and it yields no more" {
  tab = open_tab("/")
  tab.click("Amahoro")
  expect lines(tab)[0].starts_with("Fruiting, due 18 Feb")
    and lines(tab)[1].ends_with("about 39 kg")
  set_cut(tab, "Amahoro", "4C", "7 Jan, year 1, six weeks early")
  expect lines(tab)[1].ends_with("about 54 kg")
  pass_weeks(tab, 1)
  go_to(tab, "Amahoro")
  expect text_of(tab, "#score") == "1 in 1 week" and tab.texts(css(".settled .tag")) == ["5C"]
  expect year_ahead(tab)[0].starts_with("7 Jan, year 1: 25 kg to market. Amahoro gives 27 kg")
  stem = garden_after([]).mother_of(0)
  later = garden_after(saved_moves(tab) + weeks(12))
  expect later.family.bunches.filter(it => it.stem == stem).map(it => it.week) == [0]
}

test "green fruit waits in the shed while riper fruit goes ahead of it" {
  tab = open_tab("/")
  set_cut(tab, "Amahoro", "4C", "21 Jan, year 1, four weeks early")
  set_cut(tab, "Ingoma", "4C", "28 Jan, year 1, one week late")
  pass_weeks(tab, 7)
  garden = garden_after(saved_moves(tab))
  cut = garden.family.bunches.filter(it => it.week >= 0)
  expect cut.map(it => (clump.name(garden.stem(it.stem).clump), it.week, Int(it.kg))).sorted()
    == [("Amahoro", 2, 32), ("Ingoma", 3, 39), ("Isaro", 3, 44)]
  expect market.loads(cut, [], 7)[2..].map(it => (it.carried, it.brewed))
    == [(25, 0), (25, 0), (25, 0), (25, 8), (7, 0)]
  expect year_ahead(tab)[1..3]
    == ["11 Feb, year 1: 25 kg to market. 8 kg goes to beer.", "18 Feb, year 1: 7 kg to market."]
}

test "a week that's set outlasts a reload, and can be changed and taken back until the cut" {
  tab = open_tab("/")
  set_cut(tab, "Ingoma", "4C", "18 Feb, year 1, four weeks late")
  pass_weeks(tab, 4)
  tab.reload()
  go_to(tab, "Ingoma")
  expect lines(tab)[0].starts_with("Fruiting, due 18 Feb, year 1, four weeks late")
  expect days(offered(tab, "4C")) == ["4 Feb", "11 Feb", "18 Feb"]
  set_cut(tab, "Ingoma", "4C", "4 Feb, year 1, two weeks late")
  tab.click("Undo")
  expect text_of(tab, "aside h2") == "Ingoma" and tab.value("Cut 4C on") == "6"
  expect lines(tab)[0].starts_with("Fruiting, due 18 Feb") and tab.is_disabled("Undo")
  set_cut(tab, "Ingoma", "4C", "4 Feb, year 1, two weeks late")
  pass_weeks(tab, 1)
  expect year_ahead(tab)[2].contains("Ingoma gives 38 kg")
}

test "a stem offers weeks once it has flowered, and its ripe week puts everything back" {
  tab = open_tab("/")
  tab.click("Izuba")
  expect tab.texts(css(".settled .tag")).has("5C") and offered(tab, "5C").is_empty()
  pass_weeks(tab, 1)
  dates = days(offered(tab, "5C"))
  expect dates.size == 11 and dates[0] == "22 Apr" and dates[10] == "1 Jul"
  (before, cards) = (year_ahead(tab), text_of(tab, ".harvest"))
  set_cut(tab, "Izuba", "5C", "1 Jul, year 1, four weeks late")
  expect year_ahead(tab) != before and text_of(tab, ".harvest") != cards
  set_cut(tab, "Izuba", "5C", "3 Jun, year 1, ripe")
  expect year_ahead(tab) == before and text_of(tab, ".harvest") == cards
}

test "a bunch that would ripen after the last market can be cut in time for it" {
  set_time_limit(120s)
  tab = open_after(kezas_help() + weeks(256))
  go_to(tab, "Amahoro")
  expect offered(tab, "15C").size == 1 and offered(tab, "15C")[0].ends_with("year 6, ripe")
  go_to(tab, "Agaseke")
  expect days(offered(tab, "16A")) == ["9 Dec", "16 Dec", "23 Dec", "30 Dec", "7 Jan"]
  expect offered(tab, "16A")[4] == "7 Jan, year 6, ripe"
  set_cut(tab, "Agaseke", "16A", "16 Dec, year 5, three weeks early")
  pass_weeks(tab, 4)
  expect text_of(tab, "#score") == "135 in 260 weeks" and tab.count(css("select")) == 0
  tab.click("Market loads")
  expect tab.texts(css(".totals dd"))[1] == "134"
  expect tab.count(css(".ride[data-tip^='16 Dec, year 5'][data-tip*='Agaseke gives 41 kg']")) == 1
  ended = garden_after(saved_moves(tab))
  for id, stem in ended.family.stems {
    expect not tending.is_allowed(ended, :set_cut(id, stem.due + 1))
  }
}

test "a week that's only looked at is dropped by Cancel, or by doing anything else" {
  set_time_limit(120s)
  tab = open_tab("/")
  tab.type("Cut 5A on", "17 Jun, year 1, four weeks late")
  expect tab.is_visible("Set 5A") and tab.count(css(".week .lost")) > 0
  match each("Cancel", "escape", "its own week", "Mulch 6A", "Move 6A", "One week", "Next clump") {
    "escape" => tab.press("escape")
    "its own week" => tab.type("Cut 5A on", "20 May, year 1, ripe")
    button => tab.click(button)
  }

  if text_of(tab, "aside h2") != "Imvura" { go_to(tab, "Imvura") }
  expect not tab.is_visible("Set 5A") and tab.value("Cut 5A on") == "19"
  expect lines(tab)[0].starts_with("Fruiting, due 20 May, year 1 ·")
}

test "picking a week stops time, and setting one makes no new stop" {
  tab = open_after(kezas_help())
  tab.click("Amahoro")
  tab.click("Grow on")
  tab.type("Cut 4C on", "4 Feb, year 1, two weeks early")
  wait(2s)
  expect text_of(tab, "#date") == "14 Jan, year 1 of 5"
  tab.click("Set 4C")
  tab.click("Grow on")
  wait(3s)
  expect tab.is_visible("Pause") and text_of(tab, "#date") == "1 Apr, year 1 of 5"
}

test "the keyboard can pick a week and set it, and keeps its place" {
  tab = open_tab("/")
  tab.click("Ingoma")
  tab.focus("Cut 4C on")
  for key in ["down", "down", "tab", "enter"] { tab.press(key) }
  expect lines(tab)[0].starts_with("Fruiting, due 4 Feb")
  tab.press("control+z")
  expect lines(tab)[0].starts_with("Fruiting, due 21 Jan")
  tab.press("tab")
  expect tab.is_focused("Cut 4C on")
  for key in ["up", "tab", "enter", "w"] { tab.press(key) }
  expect text_of(tab, "#date") == "14 Jan, year 1 of 5" and saved_moves(tab).size == 2
}
