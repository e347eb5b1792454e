import test_tabs { css, open_tab, wait }
import ../helpers { garden_after, kezas_help, open_after, phone, screens, text_of, weeks }
import ../rules/calendar
import ../rules/market

with test_tabs

test "before the first market, the calendar is empty" {
  tab = open_tab("/")
  tab.click("Market loads")
  expect text_of(tab, ".totals dd") == "0 of 0 | 0 | 0 kg | 0 kg"
  expect tab.count(css(".years .hollow")) == 260 and tab.count(css(".years .carried")) == 0
}

test "the calendar and its totals are the loads that were carried" {
  set_time_limit(120s)
  tab = open_after(weeks(70))
  tab.click("Market loads")
  loads = market.loads(garden_after(weeks(70)).family.bunches, [], 70)
  kezas = market.loads(garden_after(kezas_help() + weeks(70)).family.bunches, [], 70)
  full = [loads[..52], loads[52..], kezas].map(days => days.count(day => day.carried == 25))
  expect full[0] + full[1] != full[2]
  expect tab.texts(css(".totals dd")) == [
    "{full[0] + full[1]} of 70",
    "{full[2]}",
    "{loads.sum(day => day.carried).with_commas()} kg",
    "{loads.sum(day => day.brewed)} kg",
  ]
  expect text_of(tab, "#score") == "{full[0] + full[1]} in 70 weeks"
  expect tab.texts(css(".year"))[..3]
    == ["Year 1 {full[0]} full", "Year 2 {full[1]} full", "Year 3"]
  for week, load in loads {
    day = ".years svg:nth-of-type({week / 52 + 2}) > :nth-of-type({week % 52 + 1})"
    expect tab.attribute(css("{day} .carried"), "height") == "{2 * load.carried}"
    expect tab.count(css("{day} .full")) == load.carried / 25
    expect tab.count(css("{day} .beer")) == min(load.brewed, 1)
    expect tab.count(css("{day} .cut")) == min(load.cut, 1)
  }
}

test "Move goes back to the hillside, and leaving that drops the move" {
  tab = open_tab("/")
  tab.click("Market loads")
  tab.click("Move 6A")
  expect tab.is_visible("Plant here")
  tab.click("Market loads")
  tab.click("Hillside")
  expect not tab.is_visible("Plant here")
}

fn ride(date: Str) -> Text { css(".ride[data-tip^='{date}']") }

test "on a phone, a tap gives a week's words, and the steps go through the weeks that were played" {
  set_time_limit(120s)
  tab = open_after(kezas_help() + weeks(60), screen: phone)
  save = tab.stored(:local, "garden")
  tab.tap("Market loads")
  tab.tap(ride("21 Jan, year 1"))
  wait(10s)
  expect text_of(tab, ".picked-week p") == "21 Jan, year 1: 25 kg to market. Ingoma gives 41 kg."
  tab.tap("Later week")
  expect text_of(tab, ".picked-week p") == "28 Jan, year 1: 25 kg to market. Isaro gives 45 kg."
  for _ in 0..2 { tab.tap("Earlier week") }
  expect text_of(tab, ".picked-week p") == "14 Jan, year 1: 0 kg to market."

  for _ in 0..2 { tab.press_in("Earlier week", "enter") }
  expect text_of(tab, ".picked-week p").starts_with("7 Jan, year 1:")
    and tab.is_disabled("Earlier week")
  tab.tap(ride("18 Feb, year 2"))
  for _ in 0..2 { tab.press_in("Later week", "enter") }
  expect text_of(tab, ".picked-week p").starts_with("25 Feb, year 2:")
    and tab.is_disabled("Later week")
  expect tab.stored(:local, "garden") == save and tab.is_disabled("Undo")

  for picture in ["Hillside", "Market loads"] { tab.tap(picture) }
  expect tab.count(css(".picked-week, .ride[aria-current]")) == 0
}

test "every week that's been played can be stepped to, and has its mark and its tooltip's words" {
  set_time_limit(240s)
  imvuras = garden_after(kezas_help() + weeks(42)).mother_of(2) else 0
  tab = open_after(kezas_help() + weeks(42) + [:top_up(imvuras)] + weeks(14))
  tab.click("Market loads")
  tab.tap(ride("7 Jan, year 1"))
  for week in 0..56 {
    words = text_of(tab, ".picked-week p")
    expect words.starts_with("{calendar.date(week)}:")
      and words.contains("Topped up") == (week == 42)
    expect tab.attribute(css(".ride[aria-current]"), "data-tip") == words
    tab.click("Later week")
  }
}

test "on every touch screen, a week that's picked is in view with its words and steps" {
  set_time_limit(240s)
  screen = each(screens.filter(it => it.has_touch))
  tab = open_after(kezas_help() + weeks(212), screen: screen)
  tab.tap("Market loads")
  for (target, date) in [
    (ride("21 Jan, year 1"), "21 Jan, year 1"),
    (ride("7 Jan, year 5"), "7 Jan, year 5"),
    ("Earlier week", "30 Dec, year 4"),
  ] {
    tab.tap(target)
    expect text_of(tab, ".picked-week p").starts_with(date)
    expect screen.shows(tab, css(".ride[aria-current] .hollow, .picked-week :is(p, button)"))
    expect not tab.bounding_box(css(".picked-week")).overlaps(tab.bounding_box(ride(date)))
  }
}

test "a pick outlasts a week, but isn't shown once Undo has taken its own week back" {
  tab = open_tab("/")
  for target in ["Market loads", "One week", ride("7 Jan"), "One week"] { tab.tap(target) }
  expect text_of(tab, ".picked-week p") == "7 Jan, year 1: 0 kg to market."
  for target in ["Later week", "Undo"] { tab.tap(target) }
  expect tab.count(css(".picked-week, .ride[aria-current]")) == 0
}

test "the mouse and the keyboard still get a week's tooltip, and pick nothing" {
  tab = open_after(kezas_help() + weeks(5))
  tab.click("Market loads")
  if each(true, false) { tab.hover(ride("21 Jan")) } else { tab.press_in(ride("14 Jan"), "right") }

  wait(1s)
  expect text_of(tab, "[role=tooltip]") == "21 Jan, year 1: 25 kg to market. Ingoma gives 41 kg."
  tab.click(ride("21 Jan"))
  expect tab.count(css(".picked-week")) == 0
}
