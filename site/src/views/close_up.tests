import test_tabs { BrowserTab, css, open_tab }
import ../helpers { is_inside, open_after, weeks }

with test_tabs

// Each tag is wholly in the picture, clear of the others, and as wide as `width` pixels.
fn expect_readable_tags(tab: BrowserTab, width: F64) {
  (picture, tags) = (tab.bounding_box(css(".close-up")), tab.bounding_boxes(css(".crown circle")))
  expect tags.size == tab.count(css(".stems li"))
  for at, tag in tags {
    expect (tag.width - width).abs() < 1.0 and is_inside(tag, picture)
    expect not tags[..at].any(other => other.overlaps(tag))
  }
}

// Each neighbor's name is as tall as the north mark, wholly in the picture, and clear of all other
// words.
fn expect_readable_names(tab: BrowserTab) {
  if tab.count(css(".close-up .name")) == 0 { return }
  (picture, north) = (tab.bounding_box(css(".close-up")), tab.bounding_box(css(".north")))
  var words = [north] + tab.bounding_boxes(css(".crown circle"))
  for name in tab.bounding_boxes(css(".close-up .name")) {
    expect is_inside(name, picture) and not words.any(other => other.overlaps(name))
    expect name.height > 0.8 * north.height
    words.push(name)
  }
}

fn tag_width_at_first() -> F64 {
  open_tab("/", browser: "new game").bounding_boxes(css(".crown circle"))[0].width
}

test "a thicket's tags are as large as a new game's, and none covers another" {
  set_time_limit(120s)
  tab = open_after(weeks(110))
  tab.press_in("Amahoro, waiting for a choice", "enter")
  expect tab.texts(css(".crown")) == ["8A", "8B", "8C", "9A", "9B", "9C", "9D", "9E", "9F"]
  expect_readable_tags(tab, tag_width_at_first())
}

test "every clump's close-up can be read, however long it's been neglected" {
  set_time_limit(240s)
  (tab, width) = (open_after(weeks(each(0, 60, 260))), tag_width_at_first())
  var names = 0
  for _ in 0..11 {
    expect_readable_tags(tab, width)
    expect_readable_names(tab)
    names += tab.count(css(".close-up .name"))
    tab.press("n")
  }

  expect names > 0
}

test "Agaseke's name shows whole beside Igicu" {
  tab = open_tab("/")
  tab.click("Igicu, waiting for a choice")
  name = tab.bounding_box(css(".close-up .name", text: "Agaseke"))
  expect is_inside(name, tab.bounding_box(css(".close-up")))
}
