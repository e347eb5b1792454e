import test_tabs { css, open_tab, wait }
import ./helpers { garden_after, text_of, weeks }

with test_tabs

test "the hillside shows each living stem, and a bud on each that has flowered" {
  tab = open_tab("/")
  living = garden_after([]).family.stems.filter(stem => stem.is_living())
  expect tab.count(css(".hillside .plant")) == living.size
  expect tab.count(css(".hillside .bud")) == living.count(stem => stem.due <= 20)
}

test "a week moves the date and the season" {
  tab = open_tab("/")
  expect text_of(tab, "#date, #score") == "7 Jan, year 1 of 5 | 0 in 0 weeks"
  for _ in 0..9 { tab.click("One week") }
  expect text_of(tab, "#season, #date") == "Itumba, the long rains | 11 Mar, year 1 of 5"
  expect tab.count(css(".rain")) == 1
}

test "Grow on stops when the next stem flowers" {
  tab = open_tab("/")
  flowerings = garden_after([]).family.stems.map(stem => stem.due - 20)
  next = flowerings.filter(week => week > 0).min() else 0
  tab.click("Grow on")
  wait(10s)
  expect text_of(tab, "#score").ends_with(" in {next.with_noun("week", "weeks")}")
  expect tab.is_enabled("Grow on")
}
