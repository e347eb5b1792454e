import test_tabs
import ../helpers { open_after, text_of, weeks }

with test_tabs

test "the hint doesn't call it too late to choose, beside a shoot that would fruit in time" {
  set_time_limit(120s)
  tab = open_after(weeks(227))
  expect text_of(tab, ".harvest strong").starts_with("21 Oct, year 5")
  expect not text_of(tab, ".hint").contains("after the last market")
}
