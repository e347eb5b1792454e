// What the player is considering, and what the year ahead shows of it.
import test_tabs { BrowserTab, css, open_tab }
import ./helpers { bar, text_of }

with test_tabs

// The changes that the year ahead shows, such as "+44 +45 -19" for gains in two weeks and a loss in
// another.
fn previewed(tab: BrowserTab) -> Text {
  var changes = List<Text>()
  for (mark, sign) in [("gained", "+"), ("lost", "-")] {
    for week in 0..59 {
      if tab.count(css("#week-{week} .{mark}")) > 0 { changes.push("{sign}{week}") }
    }
  }

  changes.join(" ")
}

test "a cut's preview outranks a card's, and then Move and a week each drop what was under way" {
  set_time_limit(120s)
  tab = open_tab("/")
  tab.hover("Choose 6B")
  expect tab.count(css(".week .gained")) == 2
  for date in ["11 Nov", "18 Nov"] {
    expect tab.count(css(".week[data-tip^='{date}, year 1'] .gained")) == 1
  }

  tab.type("Cut 5A on", "3 Jun, year 1, two weeks late")
  expect text_of(tab, ".plan [role=status]") == "about 44 kg · −1 full load"
  of_the_cut = previewed(tab)
  tab.hover("Choose 6B")
  expect previewed(tab) == of_the_cut and tab.count(css(".week .gained")) == 0
  expect tab.is_visible("Set 5A")
  tab.click("Move 6A")
  expect not tab.is_visible("Set 5A") and tab.is_visible("Plant here")
  tab.click(bar("11 Feb"))
  expect not tab.is_visible("Plant here")
  expect text_of(tab, ".week-list h3") == "Cut for 11 Feb, year 1" and tab.is_disabled("Undo")
}

type Start = move | cut | week

// It uses no press, since one outside a week's list would close that anyway.
fn begin(tab: BrowserTab, start: Start) {
  match start {
    :move => tab.press_in("Move 6A", "enter")
    :cut => tab.type("Cut 5A on", "3 Jun, year 1, two weeks late")
    :week => tab.press_in(bar("11 Feb"), "enter")
  }
}

fn under_way(tab: BrowserTab) -> List<Start> {
  Start.all.filter(start => tab.is_visible(match start {
    :move => "Plant here"
    :cut => "Set 5A"
    :week => "Cut for 11 Feb, year 1"
  }))
}

test "only the last of a move, a cut and a week stays under way, and Escape drops it" {
  set_time_limit(180s)
  (first, second) = (each(Start.all), each(Start.all))
  tab = open_tab("/")
  for start in [first, second] {
    begin(tab, start)
    expect under_way(tab) == [start]
  }

  tab.press("escape")
  expect under_way(tab).is_empty() and tab.is_disabled("Undo")
}

test "going to another picture drops a move, but not a cut or a week" {
  set_time_limit(120s)
  start = each(Start.all)
  tab = open_tab("/")
  begin(tab, start)
  for picture in ["Families", "Hillside"] { tab.press_in(picture, "enter") }
  expect under_way(tab) == Start.all.filter(it => it == start and start != :move)
}

test "a card is previewed beside a week's list, unless one of the list's offers has the focus" {
  set_time_limit(120s)
  tab = open_tab("/")
  begin(tab, :week)
  tab.hover("Choose 6B")
  expect previewed(tab) == "+44 +45"
  tab.focus("Set Amahoro's 4C")
  expect previewed(tab).starts_with("+5") and not previewed(tab).contains("+44")
  expect text_of(tab, ".pin.lit, .crown.lit") == "6B | 6B"
  tab.focus("Close")
  expect previewed(tab) == "+44 +45"
}

test "while a shoot is being moved, its sister's card is still previewed" {
  set_time_limit(120s)
  tab = open_tab("/")
  begin(tab, :move)
  tab.hover("Choose 6B")
  expect previewed(tab) == "+44 +45"
}
