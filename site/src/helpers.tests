// What the page tests share.
import json
import test_tabs { BoundingBox, BrowserTab, css, open_blank_tab }
import ./rules/deciding
import ./rules/diary { Diary }
import ./game
import ./rules/garden { Garden }
import ./rules/opening
import ./rules/tending { Move }
import ./rules/transplanting

// The garden that the page should be showing after these moves.
pub fn garden_after(moves: [Move]) -> Garden {
  var garden = opening.open(game.first_seed)
  for move in moves { expect tending.play(edit garden, move) }
  garden
}

pub fn weeks(count: Size) -> List<Move> { List.filled(count, Move.wait) }

pub fn text_of(tab: BrowserTab, selector: Str) -> Text { tab.texts(css(selector)).join(" | ") }

pub fn kezas_help() -> List<Move> { List.filled_by(11, id => Move.ask_keza(id, true)) }

// Keza tends every clump for `helped` weeks, and then nobody does for `alone`.
pub fn taken_back(helped: Size, alone: Size) -> List<Move> {
  kezas_help() + weeks(helped) + List.filled_by(11, id => Move.ask_keza(id, false)) + weeks(alone)
}

// The undecided shoots that could reach a market. It finds them by keeping them all, and cutting
// each in the first week that the game lets it.
pub fn could_be_cut_in_time(take garden: Garden) -> List<Int> {
  shoots = garden.stem_ids().filter(id => deciding.is_undecided(garden, id))
  for id in shoots { _ = tending.play(edit garden, :keep(id)) }
  loop {
    for id in shoots { _ = tending.play(edit garden, :set_cut(id, garden.week)) }
    if not tending.play(edit garden, :wait) { break }
  }

  shoots.filter(id => garden.family.bunches.any(bunch => bunch.stem == id))
}

pub data Screen { width: Int, height: Int, has_touch: Bool }

pub fn touch(width: Int, height: Int) -> Screen { Screen { width, height, has_touch: true } }

pub fn mouse(width: Int, height: Int) -> Screen { Screen { width, height, has_touch: false } }

// A tab that's given no screen has this one.
pub const desktop = mouse(1280, 800)

pub const phone = touch(390, 800)
pub const small_phone = touch(360, 740)

// The smallest windows that README.md allows, some common ones, and both sides of each width at
// which the layout changes. A finger gets larger words and buttons, so most have touch.
pub const screens: List<Screen> = [
  small_phone,
  touch(575, 740),
  touch(576, 740),
  touch(667, 330),
  touch(667, 668),
  touch(700, 699),
  touch(844, 390),
  touch(959, 330),
  touch(959, 600),
  touch(960, 330),
  touch(986, 445),
  touch(1024, 768),
  touch(1366, 900),
  mouse(683, 330),
  mouse(1280, 720),
  mouse(1366, 330),
]

pub fn saved_game(moves: List<Move>) -> Text { json.encode(Diary { seed: game.first_seed, moves }) }

// Opens the page in a browser whose storage has this text for the garden, or has nothing.
pub fn open_on(saved: Str?, screen: Screen? = none) -> BrowserTab {
  tab = open_blank_tab()
  if screen is some(it) {
    if it.has_touch { tab.add_touch_screen() }
    tab.resize(it.width, it.height)
  }

  if saved is some(text) { tab.store(:local, "garden", text) }
  tab.visit("/")
  tab
}

pub fn open_after(moves: List<Move>, screen: Screen? = none) -> BrowserTab {
  open_on(saved_game(moves), screen: screen)
}

pub fn Screen.press(self, tab: BrowserTab, target: Str) {
  if @has_touch { tab.tap(target) } else { tab.click(target) }
}

// Unlike `press`, this scrolls nothing, and fails if the point is covered or off the screen.
pub fn Screen.press_at(self, tab: BrowserTab, target: Str, x: F64, y: F64) {
  if @has_touch {
    tab.finger_down(target, x, y)
    tab.finger_up()
  } else {
    tab.point_at(target, x, y)
    tab.pointer_down()
    tab.pointer_up()
  }
}

// Presses the very middle of a clump's name. `press` would look for a part that nothing covers.
pub fn Screen.press_name(self, tab: BrowserTab, name: Str) {
  (hill, words) =
    (tab.bounding_box(css(".hillside")), tab.bounding_box(css(".marker text", text: name)))
  scale = 1200.0 / hill.width
  @press_at(
    tab,
    css(".hillside"),
    (words.x + words.width / 2.0 - hill.x) * scale,
    (words.y + words.height / 2.0 - hill.y) * scale,
  )
}

pub fn Screen.box(self) -> BoundingBox {
  BoundingBox { x: 0.0, y: 0.0, width: F64(@width), height: F64(@height) }
}

// Whether every match is wholly on the screen, and clear of the bar of buttons.
pub fn Screen.shows(self, tab: BrowserTab, target: Str) -> Bool {
  buttons = tab.bounding_box(css(".controls"))
  tab.bounding_boxes(target).all(box => is_inside(box, @box()) and not box.overlaps(buttons))
}

pub fn saved_moves(tab: BrowserTab) -> List<Move> {
  (json.try_decode<Diary>(tab.stored(:local, "garden") else "")
    else panic("nothing is saved")).moves
}

pub fn is_inside(inner: BoundingBox, outer: BoundingBox) -> Bool {
  outer.x <= inner.x
    and inner.x + inner.width <= outer.x + outer.width
    and outer.y <= inner.y
    and inner.y + inner.height <= outer.y + outer.height
}

// Picks a clump by its name on the hillside, whether or not that's yellow.
pub fn go_to(tab: BrowserTab, clump: Str) { tab.press_in(css(".marker", text: clump), "enter") }

// `date` is the option's words, such as "4 Feb, year 1, two weeks late".
pub fn set_cut(tab: BrowserTab, clump: Str, tag: Str, date: Str) {
  go_to(tab, clump)
  tab.type("Cut {tag} on", date)
  tab.click("Set {tag}")
}

pub fn pass_weeks(tab: BrowserTab, count: Int) {
  for _ in 0..count { tab.click("One week") }
}

// The bar of a week in the year ahead.
pub fn bar(date: Str, year: Int = 1) -> Text { css(".week[data-tip^='{date}, year {year}']") }

// What the year ahead says of each week.
pub fn year_ahead(tab: BrowserTab) -> List<Text> {
  List.filled_by(tab.count(css(".year-ahead .week")), at => {
    tab.attribute(css(".year-ahead .week:nth-of-type({at + 1})"), "data-tip") else ""
  })
}

// A game in which spare shoots are planted until there are `count` clumps. Keza tends them all if
// `is_helped`, and otherwise they grow into thickets.
pub fn planted_up(count: Int, until_week: Int, is_helped: Bool) -> List<Move> {
  var garden = garden_after([]), moves = List<Move>()
  for _ in 0..until_week {
    for id in garden.stem_ids() {
      if garden.clumps.size == count or not transplanting.can_transplant(garden, id) { continue }
      if deciding.undecided_sisters(garden, id).is_empty() { continue }
      move = Move.transplant(id, transplanting.best_free_spot(garden) else break)
      if tending.play(edit garden, move) { moves.push(move) }
    }

    untended = garden.living_clumps().filter(id => is_helped and not garden.clumps[id].is_helped)
    for move in untended.map(id => Move.ask_keza(id, true)) + [Move.wait] {
      if tending.play(edit garden, move) { moves.push(move) }
    }
  }

  moves
}
