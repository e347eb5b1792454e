import test_tabs { BrowserTab, css, open_tab, wait }
import ./helpers {
  garden_after, is_inside, open_after, open_on, phone, saved_game, text_of, touch, weeks,
}
import ./rules/clump
import ./rules/deciding

with test_tabs

test "README.md's first game runs as shown" {
  set_time_limit(120s)
  tab = open_tab("/")
  heading = "#date, aside h2, .prompt"
  expect text_of(tab, heading) == "7 Jan, year 1 of 5 | Imvura | Which shoot will succeed 5A?"
  expect text_of(tab, ".shoot-card:nth-child(2) :is(.tag, .harvest, .verdict)")
    == "6B | 11 Nov, year 1 · about 45 kg | +1 full load"
  tab.click("Choose 6B")

  expect text_of(tab, "aside h2") == "Igicu"
  tab.click("Move 6C")
  expect tab.is_visible("Soil 83%, crowding 0%. It would fruit on 7 Jan, year 2.")
  for button in ["Plant here", "Choose 6A"] { tab.click(button) }

  expect text_of(tab, "aside h2, #first-card :is(.tag, .verdict)") == "Umuseke | 6A | +2 full loads"
  tab.click("Choose 6A")
  expect text_of(tab, ".hint")
    == "Nothing is waiting. Press Grow on, and time will run until the next stem flowers."

  tab.click("Grow on")
  wait(2s)
  expect text_of(tab, heading) == "14 Jan, year 1 of 5 | Izuba | Which shoot will succeed 5C?"
  for button in ["Choose 6B", "One week", "One week"] { tab.click(button) }
  expect text_of(tab, "#score, .bicycle text") == "1 in 3 weeks | Full load"
}

test "the hillside shows each living stem, and a bud on each that has flowered" {
  tab = open_tab("/")
  living = garden_after([]).family.stems.filter(stem => stem.is_living())
  expect tab.count(css(".hillside .plant")) == living.size
  expect tab.count(css(".hillside .bud")) == living.count(stem => stem.due <= 20)
}

test "a bunch is spotted once its ripe week has gone by, and not before" {
  // Ingoma's is ripe in week 2.
  tab = open_after([:set_cut(garden_after([]).mother_of(4) else 0, 6)])
  var spotted = List<Int>()
  for _ in 0..8 {
    spotted.push(tab.count(css(".hillside .plant:has(.spots)")))
    tab.click("One week")
  }

  expect spotted == [0, 0, 0, 1, 1, 1, 1, 0]
}

test "a week moves the date and the season" {
  tab = open_tab("/")
  expect text_of(tab, "#date, #score") == "7 Jan, year 1 of 5 | 0 in 0 weeks"
  for _ in 0..9 { tab.click("One week") }
  expect text_of(tab, "#season, #date") == "Itumba, the long rains | 11 Mar, year 1 of 5"
  expect tab.count(css(".rain")) == 1
}

test "Grow on stops when the next stem flowers" {
  tab = open_tab("/")
  flowerings = garden_after([]).family.stems.map(stem => stem.due - 20)
  next = flowerings.filter(week => week > 0).min() else 0
  tab.click("Grow on")
  wait(10s)
  expect text_of(tab, "#score").ends_with(" in {next.with_noun("week", "weeks")}")
  expect tab.is_enabled("Grow on")
}

test "Escape drops a move" {
  tab = open_tab("/")
  tab.click("Move 6A")
  expect tab.is_visible("Plant here")
  tab.press("escape")
  expect not tab.is_visible("Plant here")
}

test "time stands still behind the guide, and so do the shortcuts" {
  tab = open_tab("/")
  tab.click("Give her all")
  tab.click("Grow on")
  tab.click("How to play")
  tab.press("w")
  wait(5s)
  tab.click("Back to the garden")
  expect text_of(tab, "#date") == "14 Jan, year 1 of 5"
}

test "a key that's held down chooses in only one clump" {
  tab = open_tab("/")
  tab.key_down("a")
  tab.key_repeat("a")
  tab.key_up("a")
  expect tab.count(css(".marker.waiting")) == 2
}

test "holding G down stops at the next choice, as a tap does" {
  tab = open_tab("/")
  tab.key_down("g")
  for _ in 0..10 { tab.key_repeat("g") }
  tab.key_up("g")
  wait(5s)
  expect text_of(tab, "#date") == "14 Jan, year 1 of 5"
}

// Only the keys that step, such as W, N and the arrows, are meant to repeat.
test "a key that decides something does the same whether it's tapped or held" {
  set_time_limit(180s)
  on_card = ["Choose 6A", "Keep 6A", "Move 6A", "Mulch 6A"].map(button => (button, "enter"))
  anywhere = ["a", "b", "c", "g", "escape"].map(key => ("Next clump", key))
  toggles = ["Grow on", "Give her all"].map(button => (button, "enter"))
  (control, key) = each(on_card + anywhere + toggles)
  outcomes = [0, 3].map(repeats => {
    tab = open_tab("/", browser: "with {repeats} repeats")
    tab.focus(control)
    tab.key_down(key)
    for _ in 0..repeats { tab.key_repeat(key) }
    tab.key_up(key)
    wait(2s)
    (tab.stored(:local, "garden"), text_of(tab, "aside h2, #grow, .planting-bar"))
  })

  expect outcomes[0] == outcomes[1]
}

fn focused_tip(tab: BrowserTab, region: Str) -> Text? {
  if tab.count(css("{region} [data-tip]:focus")) == 0 { return none }
  "{tab.name_of(css(":focus"))}: {try tab.attribute(css(":focus"), "data-tip")}"
}

test "Tab and the right arrow reach everything that has a tooltip" {
  set_time_limit(240s)
  pictures = ["Hillside", "Wanderings", "Market loads", "Families"]
  (picture, region) =
    each(pictures.map(it => (it, ".pictures")) + [("Hillside", ":is(header, .year-ahead, aside)")])
  tab = open_after(weeks(55))
  tab.click(picture)
  tips = tab.count(css("{region} [data-tip]"))
  tab.focus("How to play")
  var reached = Set<Text>()
  while reached.size < tips and not tab.is_focused("Give her all") {
    tab.press("tab")
    while focused_tip(tab, region) is some(tip) and not reached.has(tip) {
      reached.add(tip)
      tab.press("right")
    }
  }

  expect reached.size == tips
}

test "every picture fits a phone" {
  set_time_limit(120s)
  tab = open_tab("/")
  tab.resize(360, 740)
  for picture in ["Wanderings", "Market loads", "Families", "Hillside", "Move 6A"] {
    tab.click(picture)
    expect not tab.overflows_horizontally(css("html"))
  }

  grow = tab.bounding_box("Grow on")
  expect grow.x + grow.width <= 360.0 and grow.y + grow.height <= 740.0
}

test "the bicycle carries the week's load" {
  tab = open_tab("/")
  var seen = List<(Text, Int)>()
  for _ in 0..6 {
    tab.click("One week")
    seen.push((text_of(tab, ".bicycle text"), tab.count(css(".bicycle .hand"))))
  }

  // Two bunches come in weeks 2 and 3. Their 85 kg make three full loads, and 10 kg over.
  bunches = garden_after(helpers.weeks(6)).family.bunches.filter(it => it.week >= 0)
  expect bunches.map(it => it.week) == [2, 3] and bunches.sum(it => Int(it.kg)) == 85
  empty = (Text("0 of 25 kg"), 0)
  full = (Text("Full load"), 5)
  expect seen == [empty, empty, full, full, full, ("10 of 25 kg", 2)]
}

test "pressing things at random never breaks the page" {
  set_time_limit(180s)
  open_tab("/").run_random_steps(80)
}

test "each stem is drawn at its own spot, and the downhill ones in front" {
  tab = open_tab("/")
  living = garden_after([]).family.stems.filter(stem => stem.is_living())
  for at, stem in living.sorted_by(it => it.spot.y) {
    (x, y) = (50.0 + F64(stem.spot.x) * 0.5, 168.0 + F64(stem.spot.y) * 0.35)
    drawn = css(".hillside > :nth-child({at + 1} of :has(> .plant))")
    expect tab.attribute(drawn, "transform") == "translate({x.to_fixed(1)} {y.to_fixed(1)})"
  }
}

fn expect_choice_in_view(tab: BrowserTab) {
  expect phone.shows(tab, css(".prompt.waiting"))
  expect phone.shows(tab, css(".shoot-card:first-child"))
}

test "on a phone, tapping Igicu's name shows its question and first card" {
  set_time_limit(120s)
  tab = open_on(none, screen: phone)
  phone.press_name(tab, "Igicu")
  expect text_of(tab, "aside h2, .prompt") == "Igicu | Which shoot will succeed 5B?"
  expect tab.texts(css(".shoot-card .tag"))[0] == "6A"
  expect_choice_in_view(tab)
}

test "a phone's first screen has the hillside, the question and the first card" {
  set_time_limit(180s)
  heir = deciding.candidates(garden_after([]), 2)[0]
  saved: List<Text?> = [none, "oops", saved_game([:keep(heir)]), saved_game(weeks(110))]
  tab = open_on(each(saved), screen: phone)
  expect_choice_in_view(tab)
  expect phone.shows(tab, css(".hillside"))
  if tab.stored(:local, "garden") == "oops" { expect phone.shows(tab, css(".alert")) }
}

test "on a phone, a tap on any yellow name shows that clump's choice" {
  set_time_limit(240s)
  moves = weeks(each(0, 9, 20, 35))
  tab = open_after(moves, screen: phone)
  names = deciding.waiting_clumps(garden_after(moves)).map(id => clump.name(id))
  for name in names {
    tab.scroll_by(css("html"), 0.0, -2000.0)
    phone.press_name(tab, name)
    expect text_of(tab, "aside h2") == name
    expect_choice_in_view(tab)
  }
}

test "on a phone, time stops with the choice in view, from any picture and any place on the page" {
  set_time_limit(240s)
  (picture, scroll, button) = each(
    ("Hillside", -2000.0, "Grow on"),
    ("Hillside", 2000.0, "One week"),
    ("Wanderings", -2000.0, "One week"),
    ("Market loads", 2000.0, "Grow on"),
    ("Families", -2000.0, "Grow on"),
  )

  // The next stem flowers in week 1.
  tab = open_on(none, screen: phone)
  tab.tap(picture)
  tab.scroll_by(css("html"), 0.0, scroll)
  tab.tap(button)
  wait(2s)
  expect text_of(tab, "#date") == "14 Jan, year 1 of 5"
  expect_choice_in_view(tab)
}

test "a tap on Ukwezi's name picks it, though Inuma's leaves reach up to there" {
  set_time_limit(120s)
  tab = open_after(weeks(20), screen: phone)
  phone.press_name(tab, "Ukwezi")
  expect text_of(tab, "aside h2") == "Ukwezi"
}

test "a click on a plant picks its clump" {
  tab = open_tab("/")
  tab.click(css(":nth-child(1 of .plant-area)"))
  expect text_of(tab, "aside h2, .marker.hovered") == "Amahoro | Amahoro"
}

test "on a phone, the bicycle's words are no smaller than a clump's name" {
  set_time_limit(120s)
  tab = open_on(none, screen: phone)
  name = tab.bounding_box(css(".marker text", text: "Igicu"))
  expect tab.bounding_box(css(".bicycle text")).height >= name.height
}

test "on a phone, the bicycle's words are large, whole and beside it, all along the road" {
  set_time_limit(180s)
  tab = open_on(none, screen: phone)
  tab.set_reduced_motion(true)
  for _ in 0..13 {
    words = tab.bounding_box(css(".bicycle text"))
    expect words.height >= 12.0 and is_inside(words, tab.bounding_box(css(".hillside")))
    expect not words.overlaps(tab.bounding_box(css(".bicycle .frame")))
    tab.tap("One week")
  }
}

// A picture can fill such a screen, so one that kept a swipe to itself would trap the player.
test "on a sideways phone, a swipe on any picture scrolls on to what's below it" {
  set_time_limit(120s)
  tab = open_after(weeks(10), screen: touch(667, 330))
  tab.tap(each("Hillside", "Wanderings", "Market loads", "Families"))
  (page, before) = (css(".game"), tab.bounding_box(css(".year-ahead")).y)
  for _ in 0..8 {
    if tab.bounding_box(css(".year-ahead")).y < 200.0 { break }
    top = tab.bounding_box(page).y
    tab.finger_down(page, 330.0, 250.0 - top)
    tab.finger_move(page, 330.0, 20.0 - top)
    tab.finger_up()
  }

  expect tab.bounding_box(css(".year-ahead")).y < 200.0 < before
}
