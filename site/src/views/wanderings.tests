import test_tabs { css }
import ../helpers { garden_after, kezas_help, open_after, text_of, weeks }
import ../rules/plot { Spot }
import ../rules/tending

with test_tabs

const imvura = ".wanderings .trail:nth-of-type(4)"
const imvuras_name = ".wanderings .name:nth-of-type(3)"

test "a trail joins the stems that fruited, and ends at the mother" {
  moves = kezas_help() + weeks(100)
  garden = garden_after(moves)
  spots = garden.family.bunches
      .map(bunch => garden.stem(bunch.stem))
      .filter(stem => stem.clump == 2)
      .map(stem => stem.spot)
    + [garden.stem(garden.mother_of(2) else 0).spot]
  var meters = 0.0
  for at in 1..spots.size { meters += spots[at - 1].meters_to(spots[at]) }

  tab = open_after(moves)
  tab.click("Wanderings")
  expect tab.attribute(css("{imvura} polyline"), "points")
    == spots.map(it => "{it.x},{it.y}").join(" ")
  expect text_of(tab, "{imvuras_name}") == "Imvura {meters.to_fixed(1)} m"
}

test "winding the map back shortens the trails, and hides what wasn't planted yet" {
  shoot = tending.candidates(garden_after([]), 2)[2]
  tab = open_after(weeks(2) + [:transplant(shoot, Spot { x: 2000, y: 1100 })] + weeks(30))
  tab.click("Wanderings")
  expect tab.count(css(".wanderings .trail")) == 12 and tab.count(css(".wanderings .carried")) == 1
  expect text_of(tab, "{imvuras_name}") == "Imvura 4.2 m"
  tab.type("Wind the map back", "1")
  expect tab.count(css(".wanderings .trail")) == 11
  expect text_of(tab, "{imvuras_name}, .wanderings label") == "Imvura 3.4 m | 14 Jan, year 1"
  tab.type("Wind the map back", "-104")
  expect text_of(tab, "{imvuras_name}, .wanderings label") == "Imvura 0.0 m | Before you came"
}
