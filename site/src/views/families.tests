import test_tabs { css, role }
import ../helpers { garden_after, kezas_help, open_after, text_of, weeks }
import ../rules/plot { Spot }
import ../rules/tending

with test_tabs

test "the table counts only the bunches that the player has cut" {
  moves = kezas_help() + weeks(60)
  garden = garden_after(moves)
  kilos = garden.family.bunches.filter(it => garden.stem(it.stem).clump == 2).map(it => Int(it.kg))

  // Imvura's first four stems fruited before the game began.
  expect kilos.size == 6
  tab = open_after(moves)
  tab.click("Families")
  row = tab.texts(css("tbody td"))[8..12]
  expect row[..3] == ["Imvura", "2", "{(kilos[4] + kilos[5]) / 2} kg"]
  expect row[3] == "{garden.clumps[2].meters_walked(60).to_fixed(1)} m"

  tab.click("Imvura")
  expect tab.texts(role(:treeitem))
    .any(it => it.starts_with("5A") and it.ends_with("{kilos[4]} kg, year 1"))
}

test "a moved shoot traces back through the clump that it came from" {
  shoot = tending.candidates(garden_after([]), 2)[1]
  tab = open_after([:transplant(shoot, Spot { x: 2000, y: 1100 })])
  tab.click("Families")
  expect tab.has_text(css(".tree"), "moved to start Inyange")
  tab.click("Inyange")
  expect text_of(tab, ".family h2") == "Inyange's family"
  expect text_of(tab, ".lineage") == "Inyange 6B ← Imvura 5A ← 4A ← 3C ← 2B ← 1A"

  // Those forebears are the ones that fruited, and the rest were mulched.
  tab.click("Imvura")
  fruited = tab.texts(role(:treeitem)).filter(row => row.contains("before you came"))
  expect fruited.map(row => Text(row[..2])) == ["1A", "2B", "3C", "4A"]
}
