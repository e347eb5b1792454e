import test_tabs { BrowserTab, css, open_tab, role }
import ../helpers {
  Screen, desktop, garden_after, mouse, open_after, screens, small_phone, text_of, touch,
}
import ../rules/plot { Spot }

with test_tabs

// Places are in the picture's own units, of which there are 1200 by 700.
fn place_of(tab: BrowserTab, clump: Str) -> List<F64> {
  transform = tab.attribute(css(".marker", text: clump), "transform") else panic("no such clump")
  transform["translate(".size..transform.size - 1].words()
    .list()
    .filter_map(word => word.to_float())
}

test "a shoot is planted where the player points, and fruits six weeks later" {
  tab = open_tab("/")
  tab.click("Move 6B")
  desktop.press_at(tab, css("#planting"), 1050.0, 400.0)
  ground = garden_after([]).ground(Spot { x: 2000, y: 663 }, none)
  expect text_of(tab, ".planting-bar span")
    == "Soil {ground.richness}%, crowding {ground.crowding}%. It would fruit on 23 Dec, year 1."
  tab.click("Plant here")
  expect tab.texts(css(".shoot-card .tag")) == ["6A", "6C"]
  place = place_of(tab, "Inyange")
  expect (place[0] - 1050.0).abs() < 2.0 and (place[1] - 400.0).abs() < 2.0
  tab.click("Inyange")
  expect text_of(tab, ".settled p").starts_with("Shoot, due 23 Dec, year 1")
  expect not tab.is_visible("Move 6B")
}

test "a spot beside another clump is refused" {
  tab = open_tab("/")
  place = place_of(tab, "Ubuki")
  tab.click("Move 6B")
  desktop.press_at(tab, css("#planting"), place[0] + 60.0, place[1])
  expect tab.is_visible("That's within 2 m of another clump.") and tab.is_disabled("Plant here")
  tab.press("enter")
  expect tab.count(css(".marker")) == 11 and tab.is_visible("Plant here")
}

test "the keyboard can plant too" {
  tab = open_tab("/")
  tab.click("Move 6A")
  tab.press("enter")
  start = place_of(tab, "Inyange")

  other = open_tab("/", browser: "another")
  other.click("Move 6A")
  other.press("left")
  other.press("enter")
  expect place_of(other, "Inyange") == [start[0] - 15.0, start[1]]
}

test "holding Enter down on Move doesn't plant the shoot too" {
  tab = open_tab("/")
  tab.focus("Move 6A")
  tab.key_down("enter")
  tab.key_repeat("enter")
  tab.key_up("enter")
  expect tab.count(css(".marker")) == 11 and tab.is_visible("Plant here")
}

test "a move is dropped by Cancel, or by doing anything else" {
  tab = open_tab("/")
  tab.click("Move 6A")
  tab.click(each("Cancel", "Mulch 6A", "Choose 6B", "One week", "Grow on", "Next clump"))
  expect not tab.is_visible("Plant here") and tab.count(css(".marker")) == 11
}

fn expect_move_in_view(tab: BrowserTab, screen: Screen) {
  parts = css("#planting .plant, .planting-bar :is(p, button)")
  [shoot, words, cancel, plant] = tab.bounding_boxes(parts) else panic("a part is missing")
  expect screen.shows(tab, parts) and not [words, cancel, plant].any(it => it.overlaps(shoot))
}

// Points to each corner of the plot, and then to open ground.
fn expect_whole_plot_in_reach(tab: BrowserTab, screen: Screen) {
  expect_move_in_view(tab, screen)
  for (x, y) in [(50.0, 168.0), (1150.0, 168.0), (50.0, 623.0), (1150.0, 623.0), (1050.0, 400.0)] {
    screen.press_at(tab, css("#planting"), x, y)
    expect_move_in_view(tab, screen)
  }
}

test "on a short screen, Move shows the words, both buttons and the shoot, wherever it's pointed" {
  set_time_limit(180s)
  screen = each(touch(844, 340), touch(844, 390), touch(667, 330), mouse(911, 430))
  tab = open_after([], screen: screen)
  screen.press(tab, "Move 6A")
  expect_whole_plot_in_reach(tab, screen)
  screen.press(tab, "Plant here")
  expect tab.count(css(".marker")) == 12
}

test "on every screen, the whole of a move is in view, whichever card and picture it starts from" {
  set_time_limit(240s)
  screen = each(screens)
  tab = open_after([], screen: screen)
  screen.press(tab, "Move 6A")
  expect_whole_plot_in_reach(tab, screen)
  expect not tab.overflows_horizontally(css("html"))
  screen.press(tab, "Families")
  for _ in 0..2 {
    screen.press(tab, "Move 6C")
    expect_move_in_view(tab, screen)
  }
}

test "a move stays in view when the phone is turned" {
  set_time_limit(120s)
  tab = open_after([], screen: small_phone)
  tab.tap("Move 6A")
  for screen in [touch(740, 360), small_phone] {
    tab.resize(screen.width, screen.height)
    expect_whole_plot_in_reach(tab, screen)
  }
}
