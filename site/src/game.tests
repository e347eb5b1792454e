import json
import random
import test_tabs { css, open_tab, wait }
import ./helpers { garden_after, open_after, text_of, weeks }

with test_tabs

const first_day = "7 Jan, year 1 of 5"

test "a reload brings the garden back as it was" {
  tab = open_tab("/")
  tab.click("Move 6A")
  tab.click("Plant here")
  tab.click("Choose 6B")
  for _ in 0..3 { tab.click("One week") }
  tab.click("Inyange")
  before = text_of(tab, "main, aside, #date, #score")
  tab.reload()
  tab.click("Inyange")
  expect text_of(tab, "main, aside, #date, #score") == before
}

test "Undo takes back a choice, and goes back to its clump" {
  tab = open_tab("/")
  before = tab.screen()
  expect tab.is_disabled("Undo")
  tab.click("Choose 6B")
  tab.click("Undo")
  expect tab.screen() == before
  tab.reload()
  expect tab.screen() == before
}

test "Undo takes back a planting, even while its clump is selected" {
  tab = open_tab("/")
  tab.click("Move 6A")
  tab.click("Plant here")
  tab.click("Inyange")
  tab.click("Undo")
  expect text_of(tab, "aside h2") == "Imvura" and tab.count(css(".shoot-card")) == 3
}

test "Undo stops a run of weeks, and takes back all of it" {
  tab = open_tab("/")

  // Stems flower in weeks 6 and 9, so a run between them lasts three weeks.
  for _ in 0..6 { tab.click("One week") }
  tab.click("Grow on")
  wait(400ms)
  expect tab.is_visible("Pause") and text_of(tab, "#date") == "4 Mar, year 1 of 5"
  tab.click("Undo")
  wait(5s)
  expect text_of(tab, "#date") == "18 Feb, year 1 of 5"
}

test "a second tab follows the first, and can't undo its work" {
  (one, other) = (open_tab("/"), open_tab("/"))
  other.click("One week")
  other.click("Move 6C")
  one.click("One week")
  expect text_of(other, "#date") == "21 Jan, year 1 of 5"
  expect other.is_disabled("Undo") and not other.is_visible("Plant here")
}

test "the game goes on when nothing can be saved" {
  tab = open_tab("/")
  tab.set_storage_full(true)
  for _ in 0..2 { tab.click("One week") }
  tab.click("Undo")
  expect text_of(tab, "#date") == "14 Jan, year 1 of 5"
}

test "saved text that's damaged gives a fresh garden" {
  tab = open_tab("/")
  tab.store(:local, "garden", "\{")
  tab.reload()
  expect text_of(tab, "#date") == first_day and tab.is_enabled("Choose 6A")
}

test "saved moves that are impossible are passed over" {
  tab = open_tab("/")
  tab.store(:local, "garden", `{"seed":2,"moves":[{"mulch":9999},{"keep":-1},"wait"]}`)
  tab.reload()
  expect text_of(tab, "#date") == "14 Jan, year 1 of 5"
}

test "starting over asks first, and gives the same hillside or a new one" {
  tab = open_tab("/")
  opening = text_of(tab, "main, aside")
  tab.click("One week")
  tab.click("Start over")
  tab.click("Keep playing")
  expect text_of(tab, "#date") != first_day
  tab.click("Start over")
  tab.click("The same hillside")
  expect text_of(tab, "#date") == first_day and text_of(tab, "main, aside") == opening
  tab.click("Start over")
  tab.click("A new hillside")
  expect text_of(tab, "#date") == first_day and text_of(tab, "main, aside") != opening
}

test "Undo brings back a garden that was replaced, however long the next has been played" {
  set_time_limit(300s)
  tab = open_after(weeks(9))
  tab.click("Start over")
  tab.click("The same hillside")

  // These are the quickest steps to make and take back.
  for _ in 0..201 { tab.click("Keza tends this clump") }
  while tab.is_enabled("Undo") { tab.press("control+z") }
  expect text_of(tab, "#date") == "11 Mar, year 1 of 5"
}

type Step = week | keza | undo | start_over | reload

// Two tabs take turns. After each, both have to show the garden of a plain list of moves, and that
// list has to be what's saved.
fn take_turns(turns: [(Bool, Step)]) {
  tabs = [open_tab("/"), open_tab("/")]
  var moves = List<Move>(), undos: List<List<List<Move>>> = [[], []]
  for (is_second, step) in turns {
    at = if is_second { 1 } else { 0 }
    before = copy moves
    match step {
      :week => {
        tabs[at].press("w")
        moves.push(:wait)
      }
      :keza => {
        is_helped = not garden_after(moves).clumps[0].is_helped
        tabs[at].click(if is_helped { "Give her all" } else { "Take them all back" })
        moves += List.filled_by(11, id => Move.ask_keza(id, is_helped))
      }
      :undo => {
        tabs[at].press("control+z")
        moves = undos[at].pop() else before
      }
      :start_over => {
        tabs[at].click("Start over")
        tabs[at].click("The same hillside")
        moves.clear()
      }
      :reload => {
        tabs[at].reload()
        undos[at].clear()
      }
    }

    if step is :week | :keza | :start_over { undos[at].push(before) }
    if moves != before { undos[1 - at].clear() }

    text = tabs[at].stored(:local, "garden") else json.encode(Diary { seed: first_seed })
    expect json.try_decode<Diary>(text) == Diary { seed: first_seed, moves }
    expected = garden_after(moves)
    for index, tab in tabs {
      expect text_of(tab, "#date") == "{calendar.date(expected.week)} of 5"
      expect tab.count(css(".hillside .plant")) == expected.family.stems.count(it => it.is_living())
      expect tab.is_disabled("Undo") == undos[index].is_empty()
    }
  }
}

test "two tabs show and save the same game, whichever of them acts" {
  set_time_limit(180s)
  var rng = random.new(each(1..=4))
  take_turns(List.filled_by(16, _ => (rng.below(3) == 0, Step.all[rng.below(Step.all.size)])))
}

test "a game that's brought back by Undo is saved, and goes on in the other tab" {
  set_time_limit(120s)
  take_turns([
    (false, :keza), (false, :week), (false, :start_over), (false, :undo),
    (true, :week), (false, :undo), (true, :reload), (false, :keza),
  ])
}
