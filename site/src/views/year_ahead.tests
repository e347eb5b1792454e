import test_tabs { BrowserTab, css, open_tab, wait }
import ../helpers { garden_after, kezas_help, weeks }
import ../rules/market

with test_tabs

fn bar_kg(tab: BrowserTab, week: Int, bar: Str) -> Int {
  selector = css(".week:nth-of-type({week + 1}) .{bar}")
  if tab.count(selector) == 0 { return 0 }
  (tab.attribute(selector, "height")?.to_int() else panic("a bar has no height")) / 2
}

test "the bars are the loads that then come" {
  tab = open_tab("/")
  later = garden_after(kezas_help() + weeks(30))
  for week, load in market.loads(later.family.bunches, [], 30) {
    expect bar_kg(tab, week, "carried") == load.carried
    expect tab.count(css(".week:nth-of-type({week + 1}) .beer")) == min(load.brewed, 1)
    expect tab.count(css(".week:nth-of-type({week + 1}) .cut")) == min(load.cut, 1)
  }
}

test "a pin stands at each shoot's week" {
  tab = open_tab("/")
  for at, due in [37, 44, 48] {
    pin = css(".pin", text: ["6A", "6B", "6C"][at])
    week = tab.attribute(css(".week:nth-of-type({due + 1})"), "transform")
    expect week == "translate({(due + 3) * 14} 0)"
    expect tab.attribute(pin, "transform") == "translate({(due + 3) * 14 + 7} 0)"
  }
}

// The date of the bar that a pin stands on.
fn pinned_date(tab: BrowserTab, tag: Str) -> Text {
  place = tab.attribute(css(".pin", text: tag), "transform")
  week =
    List.filled_by(59, at => Int(at)).first_where(at => place == "translate({(at + 3) * 14 + 7} 0)")
  calendar.day_and_month(week else panic("it's on no bar"))
}

test "a shoot's pin is on its later date while it's being moved, and Cancel puts it back" {
  tab = open_tab("/")
  tab.click("Move 6B")
  expect ["6A", "6B", "6C"].map(tag => pinned_date(tab, tag)) == ["23 Sep", "23 Dec", "9 Dec"]

  // It has passed 6C's, and the two still stand at different heights.
  heights = ["6B", "6C"].map(tag => tab.attribute(css(".pin text", text: tag), "y"))
  expect heights[0] != heights[1]
  tab.hover("Choose 6B")
  expect tab.count(css(".week .gained")) == 0
  tab.click("Cancel")
  expect pinned_date(tab, "6B") == "11 Nov"
}

test "pointing at a card shows its bunch in the calendar, and choosing it puts it there" {
  tab = open_tab("/")
  expect bar_kg(tab, 44, "carried") == 0 and bar_kg(tab, 44, "gained") == 0
  tab.hover("Choose 6B")
  expect [43, 44, 45, 46].map(week => bar_kg(tab, week, "gained")) == [0, 25, 20, 0]
  tab.click("Choose 6B")
  expect [43, 44, 45, 46].map(week => bar_kg(tab, week, "carried")) == [0, 25, 20, 0]
  expect tab.attribute(css(".week:nth-of-type(45)"), "data-tip")
    == "11 Nov, year 1: 25 kg to market. Imvura gives 45 kg."
}

test "pointing at a second heir shows what each week would lose, as well as gain" {
  tab = open_tab("/")
  tab.click("Keep 6A")
  tab.hover("Choose 6C")
  expect tab.count(css(".week .lost")) > 0
  shown = List.filled_by(59, week => {
    max(bar_kg(tab, week, "carried"), bar_kg(tab, week, "gained")) - bar_kg(tab, week, "lost")
  })

  tab.click("Choose 6C")
  expect List.filled_by(59, week => bar_kg(tab, week, "carried")) == shown
}

test "picking a week on a stem's line shows what each week would gain and lose" {
  tab = open_tab("/")
  tab.click("Ingoma")
  tab.type("Cut 4C on", "4 Feb, year 1, two weeks late")
  expect bar_kg(tab, 2, "lost") == 25 and bar_kg(tab, 5, "gained") == 25
  shown = List.filled_by(59, week => {
    max(bar_kg(tab, week, "carried"), bar_kg(tab, week, "gained")) - bar_kg(tab, week, "lost")
  })

  tab.click("Set 4C")
  expect List.filled_by(59, week => bar_kg(tab, week, "carried")) == shown
  expect tab.count(css(".week :is(.gained, .lost)")) == 0
}

test "the keyboard can read a week's date, load and bunches" {
  tab = open_tab("/")
  tab.focus("Agaseke")
  for key in ["tab", "right", "right"] { tab.press(key) }
  wait(1s)
  expect tab.texts(css("[role=tooltip]"))
    == ["21 Jan, year 1: 25 kg to market. Ingoma gives 41 kg."]
}
