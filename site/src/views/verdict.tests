// What the cards say in the last year.
import test_tabs { BrowserTab, css }
import ../helpers {
  could_be_cut_in_time, garden_after, go_to, open_after, saved_moves, taken_back, text_of, weeks,
}
import ../rules/clump
import ../rules/deciding
import ../rules/forecast
import ../rules/garden { Garden }
import ../rules/market
import ../rules/tending { Move }

with test_tabs

fn cards(tab: BrowserTab) -> Text { text_of(tab, ".shoot-card :is(.tag, .verdict)") }

fn final_score(moves: List<Move>) -> Int {
  family = garden_after(moves + weeks(260 - moves.count(move => move == :wait))).family
  market.totals(market.loads(family.bunches, family.top_ups, 260)).full
}

test "a shoot that would fruit after the last market says so" {
  set_time_limit(120s)
  tab = open_after(taken_back(225, 8))

  // The eldest of the three shoots has had time for one of its own.
  expect tab.texts(css(".harvest strong"))[0] == "4 Feb, year 6"
  expect text_of(tab, ".verdict")
    == "only if cut green | after the end | after the end | after the end"
  expect tab.count(css(".pin")) == 0
  expect text_of(tab, ".hint") == ""
}

test "a shoot that's ripe after the end still says that it would lose a load" {
  set_time_limit(120s)
  tab = open_after(weeks(234))
  go_to(tab, "Isaro")
  expect cards(tab)
    == (
      ["14B", "14C"].map(tag => "{tag} | −1 full load")
        + ["15A", "15B", "15C", "15D", "15E"].map(tag => "{tag} | after the end")
    ).join(" | ")
}

test "on 15 Apr of year 5, Isaro's 15B says that it wins a load, and it does" {
  set_time_limit(120s)
  (tag, score) = each(("15B", 135), ("15A", 134))
  tab = open_after(taken_back(221, 1))
  go_to(tab, "Isaro")
  expect text_of(tab, ".shoot-card strong").starts_with("14 Jan, year 6")
  expect cards(tab) == "15A | only if cut green | 15B | +1 full load | 15C | +1 full load"
  for button in ["Choose {tag}", "Give her all"] { tab.click(button) }
  expect final_score(saved_moves(tab)) == score
}

test "a shoot is after the end only if six weeks early would miss the last market" {
  set_time_limit(120s)
  tab = open_after(taken_back(218, 1))
  go_to(tab, "Amahoro")
  expect text_of(tab, ".shoot-card strong") == "30 Dec, year 5 | 28 Jan, year 6 | 18 Feb, year 6"
  expect cards(tab) == "15A | no gain | 15B | only if cut green | 15C | after the end"
}

test "Ingoma's 15A says that it has to be cut green, and then it wins a load" {
  set_time_limit(120s)
  tab = open_after(taken_back(224, 2))
  go_to(tab, "Ingoma")
  expect cards(tab) == "15A | only if cut green | 15B | after the end | 15C | after the end"
  for button in ["Choose 15A", "Give her all"] { tab.click(button) }
  flowered = open_after(saved_moves(tab) + weeks(16))
  helpers.set_cut(flowered, "Ingoma", "15A", "9 Dec, year 5, six weeks early")
  expect final_score(saved_moves(flowered)) == 135
}

fn full_loads_ahead(garden: Garden) -> Int { market.totals(forecast.of(garden).loads).full }

test "no card hides a load that's won or lost, or writes off a shoot that could be cut in time" {
  set_time_limit(240s)
  moves = taken_back(each(205, 214, 222), each(4, 20))
  (garden, tab) = (garden_after(moves), open_after(moves))
  (in_time, full) = (could_be_cut_in_time(garden), full_loads_ahead(garden))
  for place in garden.living_clumps() {
    go_to(tab, clump.name(place))
    shoots = garden.family.living_in(place).filter(id => deciding.is_undecided(garden, id))
    verdicts = tab.texts(css(".shoot-card .verdict"))
    expect verdicts.size == shoots.size
    for at, id in shoots {
      var chosen = copy garden
      expect tending.play(edit chosen, :choose(id))
      gain = full_loads_ahead(chosen) - full
      if gain != 0 {
        expect verdicts[at].starts_with("{if gain > 0 { "+" } else { "−" }}{gain.abs()} full load")
      } else if not in_time.has(id) {
        expect verdicts[at] == "after the end"
      } else if garden.stem(id).due >= 260 {
        expect verdicts[at] == "only if cut green"
      } else {
        expect ["no gain", "part of a load", "kg to beer"].any(it => verdicts[at].ends_with(it))
      }
    }
  }
}
