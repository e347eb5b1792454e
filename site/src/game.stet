// The game that's being played, and the passing of its weeks.
import ./rules/calendar
import ./rules/market
import ./rules/opening
import ./rules/tags
import ./rules/tending { Move }
import ./selection

// Everyone starts on the same hillside, and later games are drawn by chance.
pub const first_seed = 2

const time_per_week = 300ms

pub var garden = opening.open(first_seed)
pub var is_growing = false

pub live is_over = @garden.week >= calendar.last_week
pub live waiting = if @is_over { List<Int>() } else { tending.waiting_clumps(@garden) }
pub live tags = tags.of(@garden.family)
pub live loads = market.loads(@garden.family.bunches, @garden.week)
pub live totals = market.totals(@loads)

pub fn play(move: Move) {
  pause()
  make(move)
}

fn make(move: Move) {
  looking_at = selection.clump
  if not tending.play(edit @garden, move) { return }
  match move {
    :wait => selection.pick(tending.new_choices(@garden).first() else looking_at)
    :choose(_) => selection.go_to_work(looking_at)
    else => selection.pick(looking_at)
  }
}

pub fn pause() { @is_growing = false }

pub fn start_or_stop_growing() { @is_growing = not @is_growing and not @is_over }

task grow_until_the_next_choice {
  run while @is_growing

  loop {
    make(:wait)
    if @is_over or not tending.new_choices(@garden).is_empty() { break }
    await sleep(time_per_week)
  }

  @is_growing = false
}
