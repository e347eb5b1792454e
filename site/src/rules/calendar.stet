// Weeks are counted from the player's first January, so the year before it has negative ones.
import ./stem { WeeksLate }

pub const weeks_in_year = 52
pub const years = 5
pub const last_week = years * weeks_in_year

// Rwanda's four seasons. The rain is a percentage of a usual week's food.
pub table Season | local_name: Str | label: Str         | rain: Int {
  short_dry      | "Urugaryi"      | "short dry season" | 90
  long_rains     | "Itumba"        | "long rains"       | 120
  long_dry       | "Impeshyi"      | "long dry season"  | 75
  short_rains    | "Umuhindo"      | "short rains"      | 115
}

pub fn season(week: Int) -> Season {
  match week_of_year(week) {
    9..=21 => :long_rains
    22..=36 => :long_dry
    37..=49 => :short_rains
    else => :short_dry
  }
}

pub table Month | label: Str | first_day: Int {
  january       | "Jan"      | 0
  february      | "Feb"      | 31
  march         | "Mar"      | 59
  april         | "Apr"      | 90
  may           | "May"      | 120
  june          | "Jun"      | 151
  july          | "Jul"      | 181
  august        | "Aug"      | 212
  september     | "Sep"      | 243
  october       | "Oct"      | 273
  november      | "Nov"      | 304
  december      | "Dec"      | 334
}

pub fn week_of_year(week: Int) -> Int { week.floor_mod(weeks_in_year) }

pub fn year(week: Int) -> Int { week.floor_div(weeks_in_year) + 1 }

// Market day is the last day of its week, and gives the week its date.
fn market_day(week: Int) -> Int { week_of_year(week) * 7 + 6 }

pub fn month(week: Int) -> Month {
  Month.all.last_where(it => it.first_day <= market_day(week)) else panic("January starts at 0")
}

pub fn starts_month(week: Int) -> Bool { month(week) != month(week - 1) }

pub fn day_and_month(week: Int) -> Text {
  "{market_day(week) - month(week).first_day + 1} {month(week).label}"
}

pub fn date(week: Int) -> Text { "{day_and_month(week)}, year {year(week)}" }

const spelled_weeks: List<Text> = [
  "one week", "two weeks", "three weeks", "four weeks", "five weeks", "six weeks",
]

pub fn timing(weeks_late: WeeksLate) -> Text {
  if weeks_late == 0 { return "ripe" }
  "{spelled_weeks[weeks_late.abs() - 1]} {if weeks_late < 0 { "early" } else { "late" }}"
}

// What follows a bunch's date or weight, such as ", two weeks late".
pub fn unless_ripe(weeks_late: WeeksLate) -> Text {
  if weeks_late == 0 { "" } else { ", {timing(weeks_late)}" }
}
