import random
import test_tabs { css, open_tab }
import ../helpers { garden_after, kezas_help, open_after, saved_moves, text_of, weeks }
import ../rules/clump
import ../rules/plot { Spot }
import ../rules/tags
import ../rules/tending { Move }

with test_tabs

// Imvura is clump 2. Its shoots sprouted 15, 8 and 4 weeks before the game begins.
test "each card gives a date a year after its shoot sprouted, and the way that it lies" {
  tab = open_tab("/")
  expect text_of(tab, ".prompt") == "Which shoot will succeed 5A?"
  expect text_of(tab, ".harvest strong") == "23 Sep, year 1 | 11 Nov, year 1 | 9 Dec, year 1"
  expect tab.texts(css(".shoot-card .ground")) == [
    "15 wk old · south-west · soil 55%",
    "8 wk old · east · soil 75%",
    "4 wk old · north-west · soil 52%",
  ]
}

test "a card's weight is that of the bunch that comes" {
  tab = open_tab("/")
  shoot = deciding.candidates(garden_after([]), 2)[1]
  later = garden_after([:choose(shoot)] + kezas_help() + weeks(50))
  bunch = later.family.bunches.first_where(it => it.stem == shoot) else panic("it never fruited")
  expect tab.texts(css(".harvest"))[1] == "11 Nov, year 1 · about {bunch.kg} kg"
  expect tab.texts(css(".verdict"))[1] == "+{bunch.kg / 25} full load"

  // It says the same once it's chosen.
  tab.click("Choose 6B")
  tab.click("Imvura")
  expect tab.texts(css(".settled p"))[1] == "Shoot, due 11 Nov, year 1 · about {bunch.kg} kg"
}

test "choosing clears the sisters, and goes on to the next clump that's waiting" {
  tab = open_tab("/")
  tab.click("Choose 6B")
  expect text_of(tab, "aside h2") == "Igicu"
  expect tab.texts(css(".marker.waiting")) == ["Igicu", "Umuseke"]
  tab.click("Imvura")
  expect tab.texts(css(".settled .tag")) == ["5A", "6B"] and tab.count(css(".shoot-card")) == 0
  expect text_of(tab, ".prompt") == "The next stem here flowers on 24 Jun, year 1."
}

test "a double click chooses in only one clump" {
  tab = open_tab("/")
  tab.double_click("Choose 6A")
  expect tab.count(css(".marker.waiting")) == 2
}

test "keeping one shoot leaves its sisters to be decided" {
  tab = open_tab("/")
  tab.click("Keep 6A")
  expect tab.texts(css(".shoot-card .tag")) == ["6B", "6C"]
  tab.click("Choose 6C")
  tab.click("Imvura")
  expect tab.texts(css(".settled .tag")) == ["5A", "6A", "6C"]
}

test "mulching every shoot is warned of, and ends the clump at its harvest" {
  tab = open_tab("/")
  for tag in ["6A", "6B", "6C"] { tab.click("Mulch {tag}") }
  expect text_of(tab, "aside h2") == "Imvura"
  expect text_of(tab, ".prompt") == "No shoots are left, so this clump will end with its harvest."
  expect text_of(tab, ".food li") == "5A 100%"
  for _ in 0..20 { tab.click("One week") }
  expect tab.count(css(".marker")) == 10
}

test "a card gives the crowding that a neighbor would bring" {
  garden = garden_after([])
  shoot = deciding.candidates(garden, 2)[0]
  toward = garden.stem(deciding.candidates(garden, 2)[1]).spot
  neighbor = Spot { x: toward.x + 160, y: toward.y }
  tab = open_after([:transplant(shoot, neighbor)])

  // Roots on the same spot would lose half, and these are 1.6 m apart.
  crowding = garden.soil.ground(toward, garden.centers(without: 2) + [neighbor]).crowding
  expect 20 < crowding < 50
  expect tab.texts(css(".shoot-card .ground"))[0]
    .ends_with("east · soil 75% · crowding {crowding}%")
}

// In week 3, Isaro's 4C still stands, and its daughter 5A has flowered to the north-west of it.
test "a shoot's direction is from its own parent, even while its grandmother leads the clump" {
  tab = open_after(weeks(3))
  tab.click("Isaro, waiting for a choice")
  expect tab.texts(css(".settled .tag")) == ["4C", "5A"]
  ways = tab.texts(css(".shoot-card .ground")).map(line => Text(line.split_text(" · ")[1]))
  expect ways == ["north-west", "south", "north-east"]
}

// Beside 6A, Igicu's 6B would fill one load and leave another short. 6C would only leave one short.
test "a card counts the loads that its shoot would take from the other stems" {
  (at, tag, change, words) = each((0, "6B", 0, "no gain"), (1, "6C", -1, "−1 full load"))
  tab = open_tab("/")
  tab.click("Igicu, waiting for a choice")
  tab.click("Keep 6A")
  full = tab.count(css(".year-ahead .carried.full"))
  verdict = tab.texts(css(".verdict"))[at]
  tab.click("Choose {tag}")
  expect tab.count(css(".year-ahead .carried.full")) == full + change
  expect verdict == words
}

test "a kept heir is named, and Mulch the rest does what Choose on it would have" {
  tab = open_tab("/")
  tab.click("Igicu, waiting for a choice")
  tab.click("Keep 6A")
  expect text_of(tab, ".prompt") == "6A is the heir of 5B."
  expect text_of(tab, "aside .primary") == "Mulch the rest"
  expect tab.texts(css(".shoot-card .tag")) == ["6B", "6C"]
  expect tab.texts(css(".shoot-card .rival"))
    == List.filled(2, Text("Choosing it keeps a second heir, beside 6A."))

  tab.click("Mulch the rest")
  tab.click("Igicu")
  expect tab.texts(css(".stems .tag")) == ["5B", "6A"] and not tab.is_visible("Mulch the rest")
  expect tab.texts(css(".settled .weight"))[1] == "about 34 kg"
  heir = deciding.candidates(garden_after([]), 8)[0]
  expect garden_after(saved_moves(tab)) == garden_after([:choose(heir)])

  tab.click("Undo")
  tab.click("Igicu, waiting for a choice")
  expect tab.texts(css(".shoot-card .tag")) == ["6B", "6C"]
  expect tab.texts(css(".settled .tag")) == ["5B", "6A"]
}

test "two kept heirs are both named, and a sister that was moved away is neither" {
  tab = open_tab("/")
  tab.click("Move 6A")
  tab.click("Plant here")
  expect text_of(tab, ".prompt") == "Which shoot will succeed 5A?"
  tab.click("Undo")
  for tag in ["6A", "6C"] { tab.click("Keep {tag}") }
  expect text_of(tab, ".prompt, .rival")
    == "6A and 6C are the heirs of 5A. | Choosing it keeps a third heir, beside 6A and 6C."
  tab.click("Mulch the rest")
  tab.click("Imvura")
  expect tab.texts(css(".stems .tag")) == ["5A", "6A", "6C"]
}

test "Mulch the rest acts in only one clump, even if it's held down or clicked twice" {
  set_time_limit(120s)
  tab = open_after([2, 8].map(id => Move.keep(deciding.candidates(garden_after([]), id)[0])))
  if each(true, false) {
    tab.double_click("Mulch the rest")
  } else {
    tab.focus("Mulch the rest")
    tab.key_down("enter")
    tab.key_repeat("enter")
    tab.key_up("enter")
  }

  expect text_of(tab, "aside h2, .prompt") == "Igicu | 6A is the heir of 5B."
}

// Some weeks in which shoots are kept, moved and mulched at random, and many are left waiting.
fn half_made_choices(seed: Int) -> List<Move> {
  var garden = garden_after([]), moves = List<Move>(), rng = random.new(seed)
  for _ in 0..8 * seed {
    var tried: List<Move> = [:wait]
    for id in garden.stem_ids().filter(id => deciding.is_undecided(garden, id)) {
      tried.push(match rng.below(40) {
        0 | 1 => :keep(id)
        2 => :mulch(id)
        3 => :transplant(id, Spot.nearest(rng.below(2200), rng.below(1300)))
        else => continue
      })
    }

    for move in tried {
      if tending.play(edit garden, move) { moves.push(move) }
    }
  }

  moves
}

test "the panel asks for a successor just when the parent has no heir that can carry on" {
  set_time_limit(180s)
  moves = half_made_choices(each(1..=5))
  (tab, garden) = (open_after(moves), garden_after(moves))
  tag_of = tags.of(garden.family).map(tag => tag.text())
  for id in deciding.waiting_clumps(garden) {
    tab.click("{clump.name(id)}, waiting for a choice")
    living = garden.family.living_in(id)
    parents = deciding.candidates(garden, id).filter_map(shoot => garden.stem(shoot).parent)
    heirs = living.filter(heir => {
      stem = garden.stem(heir)
      parents.all(parent => stem.parent == parent)
        and (stem.is_kept or heir == living[0])
        and stem.age(garden.week) < 32
        and (stem.shoot_count < 3 or living.any(shoot => garden.stem(shoot).parent == heir))
    })

    expect text_of(tab, ".prompt") == match heirs {
      [heir] => "{tag_of[heir]} is the heir of {tag_of[parents[0]]}."
      [one, other] => "{tag_of[one]} and {tag_of[other]} are the heirs of {tag_of[parents[0]]}."
      _ if Set.of(parents).size == 1 => "Which shoot will succeed {tag_of[parents[0]]}?"
      else => "Which shoots of this thicket will you keep?"
    }

    expect tab.is_visible("Mulch the rest") == not heirs.is_empty()
    if heirs.first() is some(heir) {
      tab.click("Mulch the rest")
      thinned = garden_after(saved_moves(tab))
      expect thinned == garden_after(moves + [:choose(heir)])
      expect deciding.candidates(thinned, id).is_empty()
      tab.click("Undo")
    }
  }
}
