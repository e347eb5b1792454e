import test_tabs { css, open_tab }
import ../helpers {
  could_be_cut_in_time, garden_after, kezas_help, open_after, taken_back, text_of, weeks,
}
import ../rules/tending { Move }

with test_tabs

test "the hints lead through the first choices, and the keyboard can make them" {
  tab = open_tab("/")
  expect text_of(tab, ".hint").starts_with("A banana stem fruits once and dies.")
  tab.press("b")
  expect text_of(tab, ".hint").starts_with("A yellow name")
  tab.press("a")
  tab.press("c")
  expect text_of(tab, ".hint").starts_with("Nothing is waiting.")
  expect tab.texts(css(".settled .tag")) == ["5C", "6C"]
  tab.press("w")
  expect text_of(tab, ".hint").starts_with("These clumps are too few")
  tab.press("control+z")
  expect text_of(tab, "#date") == "7 Jan, year 1 of 5"
}

test "the hint doesn't call it too late to choose, beside a shoot that would fruit in time" {
  set_time_limit(120s)
  tab = open_after(weeks(227))
  expect text_of(tab, ".harvest strong").starts_with("21 Oct, year 5")
  expect not text_of(tab, ".hint").contains("after the last market")
}

test "there's no hint beside Ingoma's 15A, which can be cut green for 9 Dec" {
  set_time_limit(120s)
  expect text_of(open_after(taken_back(224, 2)), ".hint") == ""
}

test "the hint waits until Keza has settled Inuma's 16A, which could be cut green" {
  set_time_limit(120s)
  tab = open_after(kezas_help() + weeks(226))
  expect text_of(tab, ".hint") == ""
  tab.click("One week")
  expect text_of(tab, ".hint")
    == "A shoot that's chosen now will fruit after the last market. Keza can see out the year for you."
}

test "in its eight weeks, it's too late just when no undecided shoot could be cut in time" {
  set_time_limit(180s)
  (week, neglected) = (each(225, 226, 229, 233, 234), each(0, 4, 14, 30))
  moves = taken_back(week - neglected, neglected)
  is_too_late = 226 <= week <= 233 and could_be_cut_in_time(garden_after(moves)).is_empty()
  expect text_of(open_after(moves), ".hint").contains("after the last market") == is_too_late
}

test "a hint teaches cutting in the first year, until a week has been set" {
  set_time_limit(120s)
  set_one = [Move.set_cut(garden_after([]).mother_of(0) else 0, 5)]
  (moves, words) = each(
    (kezas_help() + weeks(1), "A bunch can be cut green"),
    (weeks(25), "These clumps are too few"),  // A choice is waiting, so planting comes first.
    (weeks(26), "A bunch can be cut green"),
    (weeks(52), ""),
    (set_one + kezas_help() + weeks(1), "These clumps are too few"),
    (set_one + weeks(26), ""),
  )

  hint = text_of(open_after(moves), ".hint")
  expect hint.starts_with(words) and hint.is_empty() == words.is_empty()
}
