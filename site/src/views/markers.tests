import test_tabs { BoundingBox, BrowserTab, css }
import ../helpers { Screen, desktop, is_inside, mouse, open_after, planted_up, text_of, weeks }

with test_tabs

const shown = ".marker:not(.left-out)"

// Each name is whole and clear of the others. It's just under its clump, or else it's near and has
// a line from there.
fn expect_plain_names(tab: BrowserTab) {
  hill = tab.bounding_box(css(".hillside"))
  (names, unit) = (tab.bounding_boxes(css("{shown} rect")), hill.width / 1200.0)
  leaders = if tab.count(css(".leader")) == 0 {
    List<BoundingBox>()
  } else {
    tab.bounding_boxes(css(".leader"))
  }

  for at, name in names {
    expect is_inside(name, hill) and not names[..at].any(other => other.overlaps(name))
    place = tab.attribute(css(":nth-child({at + 1} of {shown})"), "transform") else ""
    numbers =
      place["translate(".size..place.size - 1].words().list().filter_map(it => it.to_float())
    (x, y) = (hill.x + numbers[0] * unit, hill.y + numbers[1] * unit)
    is_under = (name.x + name.width / 2.0 - x).abs() < 1.0 and 0.0 < name.y - y < 20.0 * unit
    expect square(x, y, 70.0 * unit).overlaps(name)
    expect is_under or leaders.any(line => line.overlaps(square(x, y, 2.0)) and line.overlaps(name))
  }
}

fn square(x: F64, y: F64, half: F64) -> BoundingBox {
  BoundingBox { x: x - half, y: y - half, width: 2.0 * half, height: 2.0 * half }
}

fn expect_each_to_pick_its_clump(tab: BrowserTab, screen: Screen) {
  for name in tab.texts(css("{shown} text")) {
    tab.scroll_by(css("html"), 0.0, -2000.0)
    screen.press_name(tab, name)
    expect text_of(tab, "aside h2") == name
  }
}

test "after 110 weeks no name covers another, not even Isaro and Inuma, and each picks its clump" {
  set_time_limit(180s)
  tab = open_after(weeks(110))
  screen = each(desktop, mouse(390, 800))
  tab.resize(screen.width, screen.height)
  expect tab.count(css(shown)) == 11 and tab.count(css(".leader")) > 0
  expect_plain_names(tab)
  expect_each_to_pick_its_clump(tab, screen)
}

test "twenty clumps all have their names, on a phone too" {
  set_time_limit(240s)
  tab = open_after(planted_up(20, each(35, 200), false))
  for width in [1280, 390] {
    tab.resize(width, 800)
    expect tab.count(css(".marker.waiting.left-out")) == 0
    if width == 1280 { expect tab.count(css(shown)) == 20 }
    expect_plain_names(tab)
  }
}

test "a phone shows only the yellow names and the selected one" {
  set_time_limit(120s)
  tab = open_after([])
  tab.resize(390, 800)
  tab.press("n")
  expect tab.texts(css("{shown} text")) == ["Imvura", "Ukwezi", "Igicu", "Umuseke"]
}
