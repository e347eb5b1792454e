import test_tabs
import ../helpers { garden_after, kezas_help, open_after, text_of, weeks }
import ../rules/tending { Move }

with test_tabs

test "the hint doesn't call it too late to choose, beside a shoot that would fruit in time" {
  set_time_limit(120s)
  tab = open_after(weeks(227))
  expect text_of(tab, ".harvest strong").starts_with("21 Oct, year 5")
  expect not text_of(tab, ".hint").contains("after the last market")
}

test "it's too late just when no shoot that's undecided would then be harvested" {
  set_time_limit(180s)
  (week, neglected) = (each(226, 233), each(0, 14, 30))
  taken_back = List.filled_by(11, id => Move.ask_keza(id, false))
  moves = kezas_help() + weeks(week - neglected) + taken_back + weeks(neglected)
  (garden, last) = (garden_after(moves), garden_after(moves + weeks(260 - week)))
  still_counts = last.family.bunches.any(bunch => tending.is_undecided(garden, bunch.stem))
  expect text_of(open_after(moves), ".hint").contains("after the last market") == not still_counts
}
