import test_tabs { BrowserTab, open_blank_tab, open_tab }
import ../helpers { text_of }

with test_tabs

const unreadable = "Your saved game couldn't be read, so this is a new garden."

fn open_on(saved: Str) -> BrowserTab {
  tab = open_blank_tab()
  tab.store(:local, "garden", saved)
  tab.visit("/")
  tab
}

test "a save that can't be read is reported and kept, and the next game is saved" {
  expect not open_tab("/", browser: "first visit").is_visible(unreadable)
  tab = open_on("oops")
  expect tab.is_visible(unreadable) and text_of(tab, "#date") == "7 Jan, year 1 of 5"
  expect tab.stored(:local, "garden") == "oops"
  tab.click("One week")
  tab.reload()
  expect not tab.is_visible(unreadable) and text_of(tab, "#date") == "14 Jan, year 1 of 5"
  expect tab.stored(:local, "garden.unread") == "oops"
}
