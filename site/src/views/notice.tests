import test_tabs { css, open_tab, wait }
import ../helpers { garden_after, kezas_help, open_after, open_on, text_of, weeks }
import ../rules/tending { Move }

with test_tabs

const unreadable = "Your saved game couldn't be read, so this is a new garden."

test "a save that can't be read is reported and kept, and the next game is saved" {
  expect not open_tab("/", browser: "first visit").is_visible(unreadable)
  tab = open_on("oops")
  expect tab.is_visible(unreadable) and text_of(tab, "#date") == "7 Jan, year 1 of 5"
  expect tab.stored(:local, "garden") == "oops"
  tab.click("One week")
  tab.reload()
  expect not tab.is_visible(unreadable) and text_of(tab, "#date") == "14 Jan, year 1 of 5"
  expect tab.stored(:local, "garden.unread") == "oops"
}

test "any text that isn't a diary is reported, unless the tab still has its garden" {
  set_time_limit(120s)
  off_the_plot = `{"seed":2,"moves":[{"transplant":[146,{"x":0,"y":0}]}]}`
  saved = each("", "null", `{"seed":2,"moves":["wait"`, `{"seed":2,"moves":["dig"]}`, off_the_plot)
  tab = open_on(saved)
  expect tab.is_visible(unreadable)
  tab.click("One week")
  tab.reload()
  tab.store(:local, "garden", saved)
  expect not tab.is_visible(unreadable) and text_of(tab, "#date") == "14 Jan, year 1 of 5"
}

test "the notice stays while the player looks around, and goes for good once they act" {
  set_time_limit(180s)
  clicks: List<List<Str>> = [
    ["Dismiss"],
    ["Choose 6A"],
    ["Grow on"],
    ["Give her all"],
    ["Start over", "The same hillside"],
  ]

  (action, is_storage_full) = (each(clicks), each(false, true))
  tab = open_on("oops")
  tab.set_storage_full(is_storage_full)
  for look in ["Next clump", "Previous clump", "Market loads"] { tab.click(look) }
  wait(1m)
  expect tab.is_visible(unreadable)
  for button in action { tab.click(button) }
  expect not tab.is_visible(unreadable)
  tab.press("control+z")
  expect not tab.is_visible(unreadable)
  expect ["garden", "garden.unread"].any(key => tab.stored(:local, key) == "oops")
}

test "a move in another tab ends the notice too" {
  (one, other) = (open_on("oops"), open_tab("/"))
  expect one.is_visible(unreadable) and other.is_visible(unreadable)
  other.click("One week")
  expect not one.is_visible(unreadable)
}

const died_out = "The garden has died out. Go back with Undo, or press Start over."
const died_for_good = "The garden has died out. Press Start over to play again."

// Before each week, every stem that can be mulched is, until no clump is left.
fn ruin(from: [Move]) -> List<Move> {
  var garden = garden_after(from), moves: List<Move> = from
  while not garden.living_clumps().is_empty() {
    for move in garden.stem_ids().map(id => Move.mulch(id)) + [Move.wait] {
      if tending.play(edit garden, move) { moves.push(move) }
    }
  }

  moves
}

test "a garden that has died out says so, and its last fruit is still sold" {
  tab = open_after(ruin([]))
  expect text_of(tab, "#score") == "11 in 20 weeks" and tab.count(css(".marker")) == 0
  expect tab.is_visible(died_for_good) and tab.count(css(".hint")) == 0
  for _ in 0..2 { tab.click("One week") }
  expect text_of(tab, "#score") == "13 in 22 weeks" and tab.is_visible(died_out)
}

test "at any date, every picture says that the garden has died out just when no clump is left" {
  set_time_limit(240s)

  // These end in the weeks of the early hint, of none, and of the last.
  moves = ruin(kezas_help() + weeks(each(0, 60, 208)))
  tab = open_after(moves[..moves.size - 1])
  expect tab.count(css(".marker")) > 0 and tab.count(css(".alert")) == 0
  tab.click("One week")
  expect tab.count(css(".hint")) == 0
  for picture in ["Wanderings", "Market loads", "Families", "Hillside"] {
    tab.click(picture)
    expect tab.is_visible(died_out)
  }

  tab.click("Undo")
  expect tab.count(css(".alert")) == 0
}

test "a dead garden points to Undo only while there's something to undo" {
  tab = open_after(ruin([]))
  tab.click("One week")
  expect tab.is_visible(died_out)
  if each(true, false) { tab.click("Undo") } else { tab.reload() }
  expect tab.is_disabled("Undo") and tab.is_visible(died_for_good)
}
