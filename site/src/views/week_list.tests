import test_tabs { BoundingBox, BrowserTab, css, open_tab, wait }
import ../helpers {
  Screen, bar, garden_after, is_inside, kezas_help, mouse, open_after, open_on, planted_up,
  saved_moves, screens, small_phone, text_of, touch, weeks, year_ahead,
}

with test_tabs

fn rows(tab: BrowserTab) -> Text { text_of(tab, ".week-list li :is(strong, small, .verdict)") }

test "11 Feb lists four bunches, best first, and looking changes nothing" {
  tab = open_tab("/")
  before = year_ahead(tab)
  tab.click(bar("11 Feb"))
  expect text_of(tab, ".week-list h3") == "Cut for 11 Feb, year 1"
  expect rows(tab)
    == [
      "Amahoro's 4C | about 39 kg, one week early | +1 full load",
      "Isaro's 4C | about 42 kg, two weeks late | no load gained",
      "Ingoma's 4C | about 37 kg, three weeks late | no load gained",
      "Inuma's 5A | about 17 kg, six weeks early | −1 full load",
    ].join(" | ")

  expect tab.count(css(".week .gained")) == 0
  tab.hover("Set Amahoro's 4C")
  expect tab.count(css("#week-5 .gained")) == 1
  tab.click(bar("12 Aug"))
  expect tab.is_visible("No bunch can be cut then.") and rows(tab) == ""
  tab.click("Close")
  expect year_ahead(tab) == before and tab.count(css(".week-list, .week .gained")) == 0
  expect tab.is_disabled("Undo") and tab.stored(:local, "garden") is none
}

test "one press sets a cut and shows its clump, and that week no longer lists it" {
  tab = open_tab("/")
  full = tab.count(css(".year-ahead .carried.full"))
  tab.click(bar("11 Feb"))
  tab.click("Set Amahoro's 4C")
  expect tab.count(css(".year-ahead .carried.full")) == full + 1 and saved_moves(tab).size == 1
  expect text_of(tab, "aside h2, .week-list") == "Amahoro"
  expect tab.texts(css(".settled p"))[0]
    == "Fruiting, due 11 Feb, year 1, one week early · about 39 kg"
  tab.click(bar("11 Feb"))
  expect tab.count(css(".week-list li")) == 3 and not rows(tab).contains("Amahoro")
}

test "a week whose only bunch hasn't flowered says that there's no other" {
  tab = open_tab("/")
  tab.click("Choose 6B")
  tab.click(bar("11 Nov"))
  expect tab.is_visible("No other bunch can be cut then.")
}

test "only a week that's still to come can be picked, or stepped to" {
  set_time_limit(120s)
  tab = open_after(kezas_help() + weeks(258))
  tab.click(bar("16 Dec", year: 5))
  expect tab.count(css(".week-list")) == 0
  tab.click(bar("23 Dec", year: 5))
  expect tab.is_disabled("Earlier week")
  tab.press_in("Earlier week", "enter")
  expect text_of(tab, ".week-list h3") == "Cut for 23 Dec, year 5"
  for _ in 0..2 { tab.press_in("Later week", "enter") }
  expect text_of(tab, ".week-list h3") == "Cut for 30 Dec, year 5" and tab.is_disabled("Later week")
}

test "picking a week stops time, and anything else that's done closes the list" {
  set_time_limit(120s)
  tab = open_after(kezas_help())
  tab.click("Grow on")
  tab.click(bar("11 Feb"))
  wait(2s)
  expect text_of(tab, "#date") == "14 Jan, year 1 of 5" and tab.count(css(".week-list")) == 1
  match each("w", "g", "n", "control+z", "escape", "a press", "another tab") {
    "a press" => tab.click("Families")
    "another tab" => open_tab("/").click("One week")
    key => tab.press(key)
  }

  expect tab.count(css(".week-list")) == 0
}

test "the keyboard can pick a week and set a cut, and comes back to that week" {
  tab = open_tab("/")
  tab.focus("Agaseke")
  for key in ["tab", "right", "right", "right", "right", "right", each("enter", "space")] {
    tab.press(key)
  }

  tab.press("tab")
  expect tab.is_focused("Set Amahoro's 4C") and tab.count(css("#week-5 .gained")) == 1
  tab.key_down("enter")
  tab.key_repeat("enter")
  tab.key_up("enter")
  expect saved_moves(tab).size == 1 and tab.count(css(".week-list")) == 0
  expect tab.is_focused(bar("11 Feb"))
  for key in ["right", "enter", "tab", "escape"] { tab.press(key) }
  expect tab.is_focused(bar("18 Feb")) and tab.count(css(".week-list")) == 0
}

test "on a phone, the list is whole and clear of the calendar, and a near miss can be put right" {
  set_time_limit(120s)
  tab = open_on(none, screen: small_phone)
  tab.tap(bar("4 Feb"))
  (later, count) = (tab.bounding_box("Later week"), tab.count(css(".week-list li")))
  tab.tap("Later week")
  expect tab.count(css(".week-list li")) != count

  // The list's place is rounded to a whole pixel.
  expect (tab.bounding_box("Later week").y - later.y).abs() < 1.0
  list = tab.bounding_box(css(".week-list"))
  expect is_inside(list, small_phone.box())
  expect not list.overlaps(tab.bounding_box(css(".year-ahead > svg")))
  tab.tap("Set Amahoro's 4C")
  expect text_of(tab, ".settled p").starts_with("Fruiting, due 11 Feb, year 1, one week early")

  tab.type("Cut 4C on", "18 Mar, year 1, four weeks late")
  expect not tab.overflows_horizontally(css("html"))
  expect small_phone.shows(tab, "Set 4C") and small_phone.shows(tab, css(".year-ahead > svg"))
  tab.tap("Set 4C")
  expect saved_moves(tab).size == 2
}

test "with twenty thickets late in the game, a week lists every flowered stem in reach" {
  set_time_limit(240s)
  moves = planted_up(20, 200, false)
  (garden, tab) = (garden_after(moves), open_after(moves))
  in_reach =
    garden.family.stems.count(it => it.is_living() and 204 <= it.due <= 214 and it.due != 208)
  tab.click(bar("7 Jan", year: 5))
  expect garden.living_clumps().size == 20 and in_reach >= 20
  expect tab.count(css(".week-list li")) == in_reach
}

// Scrolls the top of the year ahead to `top`, if the page goes that far.
fn scroll_calendar_to(tab: BrowserTab, top: F64) {
  tab.scroll_by(css("html"), 0.0, tab.bounding_box(css(".year-ahead")).y - top)
}

fn pick_this_week(tab: BrowserTab, screen: Screen) {
  screen.press_at(tab, css(".year-ahead > svg"), 49.0, 70.0)
}

// Whether a bunch's whole row is on the screen, and inside the part of the list that shows.
fn shows_row(tab: BrowserTab, screen: Screen, position: Int) -> Bool {
  [list, row] = tab.bounding_boxes(css(".week-list :is(.rows, li:nth-of-type({position}))"))
    else panic("there's no such row")

  // A list scrolls by whole pixels.
  is_inside(row, screen.box())
    and is_inside(row, BoundingBox { ..list, y: list.y - 1.0, height: list.height + 2.0 })
}

// Moves the list on by a swipe or the wheel.
fn scroll_list(tab: BrowserTab, screen: Screen, pixels: F64) {
  list = css(".week-list .rows")
  if not screen.has_touch { return tab.scroll_by(list, 0.0, pixels) }
  tab.finger_down(list, 100.0, 80.0)
  tab.finger_move(list, 100.0, 80.0 - pixels)
  tab.finger_up()
}

test "on a short screen, 28 Oct opens on Imvura's 6B, and the other two can be reached" {
  set_time_limit(180s)
  screen = each(touch(844, 340), touch(667, 330), mouse(683, 330))
  tab = open_after(kezas_help() + weeks(42), screen: screen)
  for top in [60.0, 120.0, 90.0] {
    scroll_calendar_to(tab, top)
    expect (tab.bounding_box(css(".year-ahead")).y - top).abs() < 1.0
    pick_this_week(tab, screen)
    expect tab.texts(css(".week-list strong")) == ["Imvura's 6B", "Umuseke's 6C", "Izuba's 6B"]
    expect shows_row(tab, screen, 1)
    for position in [2, 3] {
      for _ in 0..8 {
        if shows_row(tab, screen, position) { break }
        scroll_list(tab, screen, 40.0)
      }

      expect shows_row(tab, screen, position)
    }

    screen.press(tab, if top == 90.0 { "Top up from Imvura's 6B" } else { "Close" })
  }

  screen.press(tab, "One week")
  expect text_of(tab, "#score") == "25 in 43 weeks"
}

// The list's last line covers those words when it comes into sight.
fn says_more_below(tab: BrowserTab) -> Bool {
  [last_line, words] = tab.bounding_boxes(css(".week-list :is(li:last-child > :last-child, .more)"))
    else panic("the list has no rows")
  words.y < last_line.y
}

fn expect_a_plain_start(tab: BrowserTab, screen: Screen) {
  expect is_inside(tab.bounding_box(css(".week-list")), screen.box()) and shows_row(tab, screen, 1)
  [shown, first_row, .., last_button, words] = tab.bounding_boxes(
    css(".week-list :is(.rows, li:first-child, li button, .more)")
  ) else panic("the list has no rows")

  if says_more_below(tab) {
    expect words.y + words.height <= shown.y + shown.height + 1.0 and not words.overlaps(first_row)
  } else {
    expect last_button.y < shown.y + shown.height
  }
}

// This week's list has the longest heading and the tallest rows.
test "on every screen, wherever it's scrolled to, a list shows a bunch and says if more follow" {
  set_time_limit(240s)
  screen = each(screens)
  imvuras = garden_after(weeks(14)).mother_of(2) else 0
  tab = open_after(weeks(14) + [:set_cut(imvuras, 14)], screen: screen)
  spare = F64(screen.height) - 60.0 - tab.bounding_box(css(".year-ahead")).height
  for top in [0.0, spare / 2.0 + 30.0, spare] {
    scroll_calendar_to(tab, top)
    pick_this_week(tab, screen)
    expect_a_plain_start(tab, screen)
    tab.press("escape")
  }
}

test "a list that covers the calendar starts each week at its top, and its steps stay put" {
  set_time_limit(180s)
  (screen, top) = (touch(667, 330), each(20.0, 120.0))
  tab = open_after([], screen: screen)
  scroll_calendar_to(tab, top)
  pick_this_week(tab, screen)
  later = tab.bounding_box("Later week")
  for _ in 0..3 {
    tab.tap("Later week")
    expect_a_plain_start(tab, screen)
    expect (tab.bounding_box("Later week").y - later.y).abs() < 1.0
    tab.scroll_by(css(".week-list .rows"), 0.0, 1000.0)
    expect shows_row(tab, screen, tab.count(css(".week-list li"))) and not says_more_below(tab)
  }
}
