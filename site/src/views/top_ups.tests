// Topping up, from the week's list to the market.
import test_tabs { BrowserTab, css }
import ../helpers {
  bar, garden_after, go_to, is_inside, kezas_help, open_after, pass_weeks, saved_moves, set_cut,
  small_phone, text_of, weeks, year_ahead,
}

with test_tabs

// The words of the top-up in a bunch's row.
fn offer(tab: BrowserTab, bunch: Str) -> Text {
  text_of(tab, `.offer:has([aria-label="Top up from ` + bunch + `"]) :is(small, .verdict)`)
}

fn offers(tab: BrowserTab) -> Int { tab.count(css("[aria-label^='Top up from']")) }

fn tip(tab: BrowserTab, date: Str, year: Int = 1) -> Text? {
  tab.attribute(bar(date, year: year), "data-tip")
}

fn first_line(tab: BrowserTab) -> Text { tab.texts(css(".settled p"))[0] }

fn topped_up_on_28_october() -> BrowserTab {
  tab = open_after(kezas_help() + weeks(42))
  tab.click(bar("28 Oct"))
  tab.click("Top up from Imvura's 6B")
  tab
}

test "28 Oct offers 5 kg from each bunch, in the order of their cuts, and looking changes nothing" {
  set_time_limit(120s)
  tab = open_after(kezas_help() + weeks(42))
  before = year_ahead(tab)
  tab.click(bar("28 Oct"))
  expect text_of(tab, ".week-list hgroup p") == "20 kg goes to market as things stand."
  expect tab.texts(css(".week-list strong")) == ["Imvura's 6B", "Umuseke's 6C", "Izuba's 6B"]
  expect offer(tab, "Imvura's 6B") == "or take 5 kg, leaving about 40 kg | +1 full load"
  expect offer(tab, "Izuba's 6B") == "or take 5 kg, leaving about 28 kg | +1 full load"

  tab.hover("Top up from Imvura's 6B")
  expect tab.count(css(".week .gained")) == 1 and tab.count(css("#week-42 .gained")) == 1

  // Three of the five kilos would have gone to beer, so a later load loses only two.
  expect before.count(it => it.contains("25 Nov, year 1") and it.contains("3 kg goes to beer")) == 1
  expect tab.count(css("#week-46 .beer")) == 0
  expect tab.count(css(".week .lost")) == 1 and tab.attribute(css(".week .lost"), "height") == "4"
  tab.hover("Set Imvura's 6B")
  expect tab.count(css("#week-43 .gained")) == 1
  tab.click("Close")
  expect year_ahead(tab) == before and tab.count(css(".week :is(.gained, .lost)")) == 0
  expect tab.is_disabled("Undo") and saved_moves(tab).size == 53
}

test "a top-up fills the load, and its stem stands until it gives 5 kg less" {
  set_time_limit(120s)
  tab = topped_up_on_28_october()
  expect text_of(tab, "aside h2, .week-list") == "Imvura"
  pass_weeks(tab, 1)
  expect text_of(tab, ".bicycle text") == "Full load" and text_of(tab, "#score") == "25 in 43 weeks"
  go_to(tab, "Imvura")
  expect tab.texts(css(".settled .tag"))[0] == "6B"
  pass_weeks(tab, 2)
  expect tip(tab, "11 Nov")
    == "11 Nov, year 1: 25 kg to market. Imvura gives 40 kg. Izuba gives 33 kg."

  plain = open_after(kezas_help() + weeks(43))
  expect text_of(plain, "#score") == "24 in 43 weeks"
  expect tip(plain, "11 Nov")
    == "11 Nov, year 1: 25 kg to market. Imvura gives 45 kg. Izuba gives 33 kg."
}

test "a top-up is one step for Undo, and is saved" {
  set_time_limit(120s)
  tab = topped_up_on_28_october()
  tab.click(bar("28 Oct"))
  expect tab.count(css(".week-list li")) == 3 and tab.count(css(".week-list .offer")) == 3
  go_to(tab, "Izuba")
  tab.click("Undo")
  expect tip(tab, "28 Oct") == "28 Oct, year 1: 20 kg to market." and tab.is_disabled("Undo")
  expect first_line(tab) == "Fruiting, due 11 Nov, year 1 · about 45 kg"

  tab.click(bar("28 Oct"))
  tab.click("Top up from Imvura's 6B")
  tab.reload()
  go_to(tab, "Imvura")
  expect tab.count(css("#week-42 .full")) == 1
  expect first_line(tab) == "Fruiting, due 11 Nov, year 1 · 5 kg taken · about 40 kg left"
}

test "a bunch that's then left to hang is weighed for that, and gives 5 kg less" {
  set_time_limit(120s)
  tab = topped_up_on_28_october()
  set_cut(tab, "Imvura", "6B", "9 Dec, year 1, four weeks late")
  expect first_line(tab)
    == "Fruiting, due 9 Dec, year 1, four weeks late · 5 kg taken · about 34 kg left"
  pass_weeks(tab, 7)
  expect tip(tab, "9 Dec") == "9 Dec, year 1: 25 kg to market. Imvura gives 34 kg, four weeks late."
}

test "a load that's 10 kg short can be topped up, but not one that's 11, or a later week's" {
  set_time_limit(120s)
  tab = open_after(kezas_help() + weeks(38))
  for (date, kg) in [("30 Sep", 14), ("28 Oct", 20)] {
    tab.click(bar(date))
    expect text_of(tab, ".week-list hgroup p") == "{kg} kg goes to market as things stand."
    expect tab.count(css(".week-list li")) > 0
    expect offers(tab) == 0 and tab.count(css(".too-small")) == 0
  }

  pass_weeks(tab, 10)
  tab.click(bar("9 Dec"))
  expect text_of(tab, ".week-list hgroup p") == "15 kg goes to market as things stand."
  expect offer(tab, "Isaro's 6C") == "or take 10 kg, leaving about 23 kg | no load gained"
  tab.click("Later week")
  expect offers(tab) == 0
}

test "the year ahead lists and marks a top-up for as long as it shows that week" {
  set_time_limit(120s)
  tab = topped_up_on_28_october()
  expect tip(tab, "28 Oct")
    == "28 Oct, year 1: 25 kg to market. Topped up with 5 kg from Imvura's 6B."
  expect tab.count(css("#week-42 .top-up-mark")) == 1 and tab.count(css("#week-42 .cut")) == 0
  pass_weeks(tab, 3)
  expect text_of(tab, ".year-ahead .top-ups li") == "28 Oct, year 1: 5 kg from Imvura's 6B"
  pass_weeks(tab, 1)
  expect tab.count(css(".top-ups, .top-up-mark")) == 0
}

test "Market loads and Families give a top-up's clump, date and kilos" {
  set_time_limit(120s)
  tab = open_after(kezas_help() + weeks(234))
  expect tip(tab, "8 Jul", year: 5) == "8 Jul, year 5: 24 kg to market."
  tab.click(bar("8 Jul", year: 5))
  tab.click("Top up from Amahoro's 14C")
  pass_weeks(tab, 1)
  tab.click("Market loads")
  expect tab.attribute(css(".ride:has(.full):has(.top-up-mark)"), "aria-label")
    == "8 Jul, year 5: 25 kg to market. Topped up with 1 kg from Amahoro's 14C."
  expect text_of(tab, ".market-loads .top-ups li") == "8 Jul, year 5: 1 kg from Amahoro's 14C"

  tab.click("Families")
  tab.click("Amahoro")
  expect text_of(tab, ".families .top-ups li") == "8 Jul, year 5: 1 kg from Amahoro's 14C"
  tab.click("Izuba")
  expect tab.count(css(".families .top-ups")) == 0
}

test "a bunch that's ripe after the last market can give a top-up, and Keza's score stays" {
  set_time_limit(120s)
  tab = open_after(kezas_help() + weeks(257))
  tab.click(bar("16 Dec", year: 5))
  expect offer(tab, "Agaseke's 16A").starts_with("or take 8 kg")
  tab.click("Top up from Agaseke's 16A")
  pass_weeks(tab, 3)
  tab.click("Market loads")
  expect tab.texts(css(".totals dd"))[..2] == ["135 of 260", "134"]
  expect text_of(tab, ".top-ups li") == "16 Dec, year 5: 8 kg from Agaseke's 16A"
}

test "a top-up takes what One week would be short of, and not what the year ahead shows" {
  set_time_limit(120s)
  tab = open_after(weeks(14))
  set_cut(tab, "Imvura", "5A", "15 Apr, year 1, five weeks early")
  tab.click(bar("15 Apr"))
  expect text_of(tab, ".week-list hgroup p")
    == "21 kg goes to market as things stand. "
      + "The year ahead shows 22 kg, since it counts on Keza's thinning."
  expect offer(tab, "Umuseke's 5C").starts_with("or take 4 kg")
  tab.click("Top up from Umuseke's 5C")
  pass_weeks(tab, 1)
  expect text_of(tab, ".bicycle text") == "Full load"
}

test "a bunch that's too small for a top-up says so" {
  set_time_limit(120s)
  tab = open_after(weeks(29))
  tab.click(bar("29 Jul"))
  expect tab.texts(css(".week-list small"))[1..] == ["too small to spare 6 kg for a top-up"]
  expect offers(tab) == 0
}

test "the keyboard can look at a top-up and make it, and comes back to that week" {
  set_time_limit(120s)
  tab = open_after(kezas_help() + weeks(42))
  tab.press_in(bar("28 Oct"), "enter")
  for _ in 0..2 { tab.press("tab") }
  expect tab.name_of(css(":focus")).starts_with("Top up from")
  expect tab.count(css(".week .gained")) == 1 and tab.count(css("#week-42 .gained")) == 1
  tab.key_down("enter")
  tab.key_repeat("enter")
  tab.key_up("enter")
  expect saved_moves(tab)[53..] is [:top_up(_)] and tab.count(css(".week-list")) == 0
  expect tab.is_focused(bar("28 Oct"))
}

test "on a phone, a tap previews a top-up, and another makes it" {
  set_time_limit(120s)
  tab = open_after(kezas_help() + weeks(42), screen: small_phone)
  tab.tap(bar("28 Oct"))
  list = tab.bounding_box(css(".week-list"))
  expect is_inside(list, small_phone.box())
  expect not list.overlaps(tab.bounding_box(css(".year-ahead > svg")))
  expect not tab.overflows_horizontally(css(".week-list ul"))
  tab.tap(css("small", text: "or take 5 kg, leaving about 40 kg"))
  expect tab.count(css(".week .gained")) == 1 and tab.count(css("#week-42 .gained")) == 1
  tab.tap("Top up from Imvura's 6B")
  expect tab.count(css("#week-42 .full")) == 1 and not tab.overflows_horizontally(css("html"))
}
