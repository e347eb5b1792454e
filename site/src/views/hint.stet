// A line in the sky, which leads the player through the first months and the last.
import ../game
import ../rules/calendar
import ../rules/harvesting
import ../rules/market { full_load_kg }

// Planting pays most when it's done early, so its hint stops halfway through year 1.
const planting_hint_ends = calendar.weeks_in_year / 2

// Cutting is taught in year 1 only. A player who has gone a year without it is left in peace.
const cutting_hint_ends = calendar.weeks_in_year

// A stem's eldest shoot is ripe at least 37 weeks after the stem flowers. So with 34 weeks left, no
// new choice has a shoot that's ripe in time. The hint lasts for eight weeks, so that it doesn't
// hang over the rest of the game.
const late_hint_starts = calendar.last_week - 34
const late_hint_ends = late_hint_starts + 8

type Lesson = welcome | yellow_names | grow_on | planting | cutting | too_late

pub view Hint() {
  if lesson() is some(it) { <p class="hint">{words(it)}</p> }
}

fn lesson() -> Lesson? {
  (week, is_waiting) = (game.garden.week, not game.waiting.is_empty())
  if game.has_died_out { return none }
  if week == 0 {
    return first_week_lesson(is_waiting, not game.diary.moves.is_empty())
  }

  if is_too_late() { return :too_late }
  first_year_lesson(is_waiting, should_plant(), should_cut())
}

table first_week_lesson(is_waiting: Bool, has_moved: Bool) -> Lesson {
  true  | false => :welcome
  true  | true  => :yellow_names
  false | _     => :grow_on
}

// Planting comes first while a choice is waiting, since choosing would mulch the spare shoots.
table first_year_lesson(is_waiting: Bool, should_plant: Bool, should_cut: Bool) -> Lesson? {
  true | true  | _     => :planting
  _    | _     | true  => :cutting
  _    | true  | false => :planting
  _    | false | false => none
}

fn should_plant() -> Bool {
  game.garden.week < planting_hint_ends
    and not game.garden.clumps.any(clump => clump.planted.week >= 0)
}

fn should_cut() -> Bool {
  game.garden.week < cutting_hint_ends and not game.diary.moves.any(move => move is :set_cut(_, _))
}

fn is_too_late() -> Bool {
  late_hint_starts <= game.garden.week < late_hint_ends
    and not harvesting.can_still_choose(game.garden)
}

fn words(lesson: Lesson) -> Text {
  match lesson {
    :welcome =>
      "A banana stem fruits once and dies. Choose the shoot that takes its place, and try to fill "
        + "the bicycle with {full_load_kg} kg every week."
    :yellow_names => "A yellow name is a clump that's waiting. Look for a shoot that fills a gap in the year ahead."
    :grow_on => "Nothing is waiting. Press Grow on, and time will run until the next stem flowers."
    :planting => "These clumps are too few to fill every load. Before you choose, move a spare shoot to open ground."
    :cutting =>
      "A bunch can be cut green, or left to hang. Pick a short week in the year ahead to see which "
        + "could fill it."
    :too_late => "A shoot that's chosen now will fruit after the last market. Keza can see out the year for you."
  }
}
