import test_tabs { css, open_tab, wait }
import ../helpers { garden_after, text_of }

with test_tabs

test "the page opens on the first clump that needs a choice" {
  tab = open_tab("/")
  expect text_of(tab, "aside h2") == "Imvura"
  expect tab.texts(css(".crown")) == ["5A", "6A", "6B", "6C"]
}

test "a clump can be picked on the hillside, or stepped to" {
  tab = open_tab("/")
  tab.click("Amahoro")
  expect text_of(tab, "aside h2") == "Amahoro"
  tab.click("Previous clump")
  expect text_of(tab, "aside h2") == "Agaseke"
  tab.click("Next clump")
  tab.click("Next clump")
  expect text_of(tab, "aside h2") == "Izuba"
}

test "the food bar says what each stem then eats" {
  tab = open_tab("/")
  (now, next) = (garden_after([]), garden_after([:wait]))
  ids = now.family.living_in(2)
  meals = ids.map(id => F64(next.stem(id).eaten - now.stem(id).eaten))
  total = meals.sum()
  expect text_of(tab, ".food h3") == "This week's {(total / 1e6).to_fixed(1)} kg of food goes to"
  for at, share in tab.texts(css(".food li")) {
    expect share.ends_with(" {(100.0 * meals[at] / total).to_fixed(0)}%")
  }

  expect tab.count(css(".food li")) == 4
}

test "Keza makes a waiting choice at once, for the best soil" {
  tab = open_tab("/")
  tab.click("Keza tends this clump")
  expect text_of(tab, "aside h2") == "Igicu" and not tab.is_checked("Keza tends this clump")
  tab.click("Imvura")
  expect tab.is_checked("Keza tends this clump")
  expect tab.texts(css(".settled .tag")) == ["5A", "6B"]
}

test "with every clump in her care, time doesn't stop, and one Undo takes them all back" {
  tab = open_tab("/")
  tab.click("Give her all")
  tab.click("Grow on")
  wait(3s)
  tab.click("Pause")
  expect tab.count(css(".marker.helped")) == 11 and tab.count(css(".marker.waiting")) == 0
  tab.click("Take them all back")
  expect tab.count(css(".marker.helped")) == 0
  for _ in 0..3 { tab.click("Undo") }
  expect tab.count(css(".marker.helped")) == 0 and tab.count(css(".marker.waiting")) == 3
}
