// The numbers in README.md's rules, for claims and spec functions alone.
//
// The code has its own copy of each, on purpose. If a check shared a number or a function with the
// code that it checks, one slip would change both, and the proof would still pass. That's also why
// a spec function or a test's slow model can look just like the code, or write a number out. So
// never merge them. To change a rule, change README.md, this file and the code.

// The first week is 0, so this is also the first that has no market.
pub const weeks_in_game = 260

// These ages are in weeks.
pub const grown_age = 16
pub const flowering_age = 32
pub const ripe_age = 52

pub const shoots_per_stem = 3

// A stem's appetite is its kilos and some extra, up to a limit, times the hunger of its stage.
pub const appetite_extra_kg = 8
pub const appetite_most_kg = 100
pub const shoot_hunger = 2
pub const growing_hunger = 3
pub const fruiting_hunger = 4

pub const most_weeks_early = 6
pub const most_weeks_late = 4
pub const percent_lost_a_week = 3

pub const full_load_kg = 25
pub const most_top_up_kg = 10

pub const weeks_lost_by_moving = 6
pub const planting_gap_cm = 200
