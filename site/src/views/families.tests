import test_tabs { css, role }
import ../helpers { garden_after, is_inside, kezas_help, open_after, text_of, weeks }
import ../rules/deciding
import ../rules/plot { Spot }

with test_tabs

test "the table counts only the bunches that the player has cut" {
  moves = kezas_help() + weeks(60)
  garden = garden_after(moves)
  kilos = garden.family.bunches.filter(it => garden.stem(it.stem).clump == 2).map(it => Int(it.kg))

  // Imvura's first four stems fruited before the game began.
  expect kilos.size == 6
  tab = open_after(moves)
  tab.click("Families")
  row = tab.texts(css("tbody td"))[8..12]
  expect row[..3] == ["Imvura", "2", "{(kilos[4] + kilos[5]) / 2} kg"]
  expect row[3] == "{garden.clumps[2].meters_walked(60).to_fixed(1)} m"

  tab.click("Imvura")
  expect tab.texts(role(:treeitem))
    .any(it => it.starts_with("5A") and it.ends_with("{kilos[4]} kg on 20 May, year 1"))
}

test "a moved shoot traces back through the clump that it came from" {
  shoot = deciding.candidates(garden_after([]), 2)[1]
  tab = open_after([:transplant(shoot, Spot { x: 2000, y: 1100 })])
  tab.click("Families")
  expect tab.has_text(css(".tree"), "moved to start Inyange")
  tab.click("Inyange")
  expect text_of(tab, ".family h2") == "Inyange's family"
  expect text_of(tab, ".lineage") == "Inyange 6B ← Imvura 5A ← 4A ← 3C ← 2B ← 1A"

  // Those forebears are the ones that fruited, and the rest were mulched.
  tab.click("Imvura")
  fruited = tab.texts(role(:treeitem)).filter(row => row.contains("before you came"))
  expect fruited.map(row => Text(row[..2])) == ["1A", "2B", "3C", "4A"]
}

test "a bunch that was cut early or late has its real date and weight, here and in Market loads" {
  (name, id, week, story, words) = each(
    ("Amahoro", 0, 0, "27 kg on 7 Jan, year 1, six weeks early", "27 kg, six weeks early."),
    ("Ingoma", 4, 4, "38 kg on 4 Feb, year 1, two weeks late", "38 kg, two weeks late."),
  )

  tab = open_after([:set_cut(garden_after([]).mother_of(id) else 0, week)] + weeks(8))
  tab.click("Families")
  tab.click(name)
  expect tab.texts(role(:treeitem)).any(it => it.starts_with("4C") and it.ends_with(story))
  tab.click("Market loads")
  rides = ".ride[aria-label*='{name} gives']"
  expect tab.count(css(rides)) == 1
  expect tab.attribute(css(rides), "aria-label")
    == "{calendar.date(week)}: 25 kg to market. {name} gives {words}"
}

test "on a phone, a bunch's story shows whole, even sixteen generations down" {
  set_time_limit(120s)
  moves = kezas_help() + weeks(256)
  garden = garden_after(moves)
  stem = garden.family.stems.find_where(it => it.lives_in(10) and it.due == 260) else 0
  tab = open_after(moves + [:set_cut(stem, 257)] + weeks(4))
  tab.resize(360, 740)
  tab.click("Families")
  tab.click("Agaseke")
  story = css(".member small", text: "41 kg on 16 Dec, year 5, three weeks early")
  row = css("[role=treeitem]", showing: "three weeks early")
  expect is_inside(tab.bounding_box(story), tab.bounding_box(row))
  expect not tab.overflows_horizontally(story) and not tab.overflows_horizontally(row)
}
