import test_tabs { BoundingBox, BrowserTab, css }
import ../helpers { garden_after, is_inside, kezas_help, open_after, planted_up, text_of, weeks }
import ../rules/deciding
import ../rules/plot { Spot }
import ../rules/tending

with test_tabs

const imvura = ".wanderings .trail:nth-of-type(4)"
const imvuras_name = ".wanderings .name:nth-of-type(3)"

test "a trail joins the stems that fruited, and ends at the mother" {
  moves = kezas_help() + weeks(100)
  garden = garden_after(moves)
  spots = garden.family.bunches
      .map(bunch => garden.stem(bunch.stem))
      .filter(stem => stem.clump == 2)
      .map(stem => stem.spot)
    + [garden.stem(garden.mother_of(2) else 0).spot]
  var meters = 0.0
  for at in 1..spots.size { meters += spots[at - 1].meters_to(spots[at]) }

  tab = open_after(moves)
  tab.click("Wanderings")
  expect tab.attribute(css("{imvura} polyline"), "points")
    == spots.map(it => "{it.x},{it.y}").join(" ")
  expect text_of(tab, "{imvuras_name}") == "Imvura {meters.to_fixed(1)} m"
}

test "winding the map back shortens the trails, and hides what wasn't planted yet" {
  shoot = deciding.candidates(garden_after([]), 2)[2]
  tab = open_after(weeks(2) + [:transplant(shoot, Spot { x: 2000, y: 1100 })] + weeks(30))
  tab.click("Wanderings")
  expect tab.count(css(".wanderings .trail")) == 12 and tab.count(css(".wanderings .carried")) == 1
  expect text_of(tab, "{imvuras_name}") == "Imvura 4.2 m"
  tab.type("Wind the map back", "1")
  expect tab.count(css(".wanderings .trail")) == 11
  expect text_of(tab, "{imvuras_name}, .wanderings label") == "Imvura 3.4 m | 14 Jan, year 1"
  tab.type("Wind the map back", "-104")
  expect text_of(tab, "{imvuras_name}, .wanderings label") == "Imvura 0.0 m | Before you came"
}

// How many names lie on a trail, which is tried every few centimeters.
fn names_on_trails(tab: BrowserTab, moves: [tending.Move], week: Int) -> Int {
  dots = tab.bounding_boxes(css(".wanderings .trail circle:not(.start)"))
  var first = 0, specks = List<BoundingBox>()
  for walker in garden_after(moves).clumps {
    trail = dots[first..first + walker.trail(week).size]
    first += trail.size
    specks.extend(trail)
    for at in 1..trail.size {
      (from, to) = (trail[at - 1], trail[at])
      for part in 1..30 {
        specks.push(BoundingBox {
          x: from.x + from.width / 2.0 + (to.x - from.x) * F64(part) / 30.0,
          y: from.y + from.height / 2.0 + (to.y - from.y) * F64(part) / 30.0,
          width: 1.0,
          height: 1.0,
        })
      }
    }
  }

  tab.bounding_boxes(css(".wanderings .name")).count(name => specks.any(it => it.overlaps(name)))
}

fn expect_names_apart(tab: BrowserTab) {
  (names, paper) =
    (tab.bounding_boxes(css(".wanderings .name")), tab.bounding_box(css(".wanderings .plot")))
  expect names.size == tab.count(css(".wanderings .trail"))
  for at, name in names {
    expect is_inside(name, paper) and not names[..at].any(other => other.overlaps(name))
  }
}

test "the names are off the trails and each other, wherever the map is wound to" {
  set_time_limit(180s)
  moves = kezas_help() + weeks(260)
  tab = open_after(moves)
  tab.click("Wanderings")
  for week in [260, 130, 0, -104] {
    tab.type("Wind the map back", "{week}")
    expect_names_apart(tab)
    expect names_on_trails(tab, moves, week) == 0
  }
}

test "twenty clumps' names are all on the map, and off each other" {
  set_time_limit(180s)
  is_helped = each(true, false)
  tab = open_after(planted_up(20, 260, is_helped))
  tab.click("Wanderings")
  expect_names_apart(tab)
}
