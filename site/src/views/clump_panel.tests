import test_tabs { BrowserTab, css, open_tab, wait }
import ../helpers { garden_after, saved_moves, text_of, weeks }

with test_tabs

test "the page opens on the first clump that needs a choice" {
  tab = open_tab("/")
  expect text_of(tab, "aside h2") == "Imvura"
  expect text_of(tab, "aside hgroup p") == "“rain” · has walked 3.4 m"
  expect tab.texts(css(".crown")) == ["5A", "6A", "6B", "6C"]
}

test "a clump can be picked on the hillside, or stepped to" {
  tab = open_tab("/")
  tab.click("Amahoro")
  expect text_of(tab, "aside h2") == "Amahoro"
  tab.click("Previous clump")
  expect text_of(tab, "aside h2") == "Agaseke"
  tab.click("Next clump")
  tab.click("Next clump")
  expect text_of(tab, "aside h2") == "Izuba"
}

test "the food bar says what each stem then eats" {
  tab = open_tab("/")
  (now, next) = (garden_after([]), garden_after([:wait]))
  ids = now.family.living_in(2)
  meals = ids.map(id => F64(next.stem(id).eaten - now.stem(id).eaten))
  total = meals.sum()
  expect text_of(tab, ".food h3") == "This week's {(total / 1e6).to_fixed(1)} kg of food goes to"
  for at, share in tab.texts(css(".food li")) {
    expect share.ends_with(" {(100.0 * meals[at] / total).to_fixed(0)}%")
  }

  expect tab.count(css(".food li")) == 4
}

test "a share of the food bar has a tooltip, and End and Home go to the last and the first" {
  tab = open_tab("/")
  tab.focus(css(".food li:first-child"))
  wait(1s)
  expect text_of(tab, "[role=tooltip]") == "5A weighs 11 kg and takes 58%"
  for (key, words) in [
    ("end", "6C weighs 0 kg and takes 12%"),
    ("home", "5A weighs 11 kg and takes 58%"),
  ] {
    tab.press(key)
    wait(1s)
    expect text_of(tab, "[role=tooltip]") == words
  }
}

test "Keza makes a waiting choice at once, for the best soil" {
  tab = open_tab("/")
  tab.click("Keza tends this clump")
  expect text_of(tab, "aside h2") == "Igicu" and not tab.is_checked("Keza tends this clump")
  tab.click("Imvura")
  expect tab.is_checked("Keza tends this clump")
  expect tab.texts(css(".settled .tag")) == ["5A", "6B"]
}

test "with every clump in her care, time doesn't stop, and one Undo takes them all back" {
  tab = open_tab("/")
  tab.click("Give her all")
  tab.click("Grow on")
  wait(3s)
  tab.click("Pause")
  expect tab.count(css(".marker.helped")) == 11 and tab.count(css(".marker.waiting")) == 0
  tab.click("Take them all back")
  expect tab.count(css(".marker.helped")) == 0
  for _ in 0..3 { tab.click("Undo") }
  expect tab.count(css(".marker.helped")) == 0 and tab.count(css(".marker.waiting")) == 3
}

test "the close-up puts each stem where it stands" {
  tab = open_tab("/")
  garden = garden_after([])
  mother = garden.clumps[2].center()
  for at, id in garden.family.living_in(2) {
    spot = garden.stem(id).spot
    leaves = css(".close-up :nth-child({at + 1} of .leaves)")
    expect tab.attribute(leaves, "transform") == "translate({spot.x} {spot.y})"

    // The mother is in the middle, and there's room for each tag on its own stem.
    (x, y) = (387 + spot.x - mother.x, 155 + spot.y - mother.y)
    crown = css(".crown", text: ["5A", "6A", "6B", "6C"][at])
    expect tab.attribute(crown, "transform") == "translate({x} {y})"
  }

  expect tab.attribute(css(".close-up > :has(.leaves)"), "transform")
    == "scale(1.0000) translate({387 - mother.x} {155 - mother.y})"
}

// The number in a color such as "hsl(20 46% 35%)" that says how pale it is.
fn paleness(tab: BrowserTab, square: Int) -> Int {
  fill = tab.attribute(css(".hillside .soil rect:nth-of-type({square + 1})"), "fill") else ""
  fill.words().list()[2].strip_suffix("%)")?.to_int() else panic("the fill has another form")
}

test "tired soil is drawn paler than rich soil" {
  tab = open_tab("/")
  fertilities = garden_after([]).soil.cells.map(cell => Int(cell.fertility))
  tired = fertilities.find(fertilities.min() else 0) else 0
  rich = fertilities.find(fertilities.max() else 0) else 0
  expect paleness(tab, tired) > paleness(tab, rich) + 20
  square = css(".hillside .soil rect:nth-of-type({rich + 1})")
  expect tab.attribute(square, "x") == "{rich % 22 * 100}"
  expect tab.attribute(square, "y") == "{rich / 22 * 100}"
}

// Imvura's 6A is kept, and sixteen weeks later it has had its three shoots: 7A, 7B and 7D.
fn imvura_without(shoots: [Str]) -> BrowserTab {
  tab = open_tab("/")
  tab.click("Keep 6A")
  for _ in 0..16 { tab.click("One week") }
  tab.click("Imvura, waiting for a choice")
  for tag in shoots { tab.click("Mulch {tag}") }
  tab
}

test "Keza keeps a sister of an heir that has lost all its shoots, and the clump lives" {
  set_time_limit(120s)
  tab = imvura_without(["7A", "7B", "7D"])
  expect text_of(tab, ".prompt") == "Which shoot will succeed 5A?"
  expect not tab.is_visible("Mulch the rest")
  tab.click("Keza tends this clump")
  tab.click("Imvura")
  expect tab.texts(css(".stems .tag")).sorted() == ["5A", "6A", "6B", "7C", "7E"]
  expect garden_after(saved_moves(tab) + weeks(244)).clumps[2].is_living()
}

test "Keza keeps no sister of an heir that still has a shoot" {
  set_time_limit(120s)
  tab = imvura_without(["7A", "7B"])
  expect text_of(tab, ".prompt") == "6A is the heir of 5A." and tab.is_visible("Mulch the rest")

  // The heir's nieces and its own shoot have cards too, but aren't its rivals.
  expect tab.texts(css(".shoot-card:has(.rival) .tag")) == ["6B", "6C"]
  tab.click("Keza tends this clump")
  tab.click("Imvura")
  expect tab.texts(css(".stems .tag")).sorted() == ["5A", "6A", "7D"]
}
