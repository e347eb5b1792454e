import test_tabs
import ../helpers { open_after }

with test_tabs

test "How to play teaches cutting and topping up" {
  tab = open_after([])
  tab.click("How to play")
  expect tab.is_visible("Cut it green, or let it hang") and tab.is_visible("Top up a short load")
}
