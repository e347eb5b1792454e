// The game that's being played, and the passing of its weeks.
import storage
import extra/undo
import ./rules/calendar
import ./rules/deciding
import ./rules/diary { Diary, Playthrough }
import ./rules/market
import ./rules/opening
import ./rules/tags
import ./rules/tending { Move }
import ./selection

// Everyone starts on the same hillside, and later games are drawn by chance.
pub const first_seed = 2

const time_per_week = 300ms

live saved =
  storage.slot("garden", Diary { seed: first_seed }, on.outside_change: follow_other_tab())

var playthrough = Playthrough(@saved.value)
pub var is_growing = false

// True from when the page opens on a save that it can't read, until the player dismisses the news
// or plays on. Damage that comes later loses nothing, since an open tab keeps its garden.
pub var has_lost_save = @saved.is_unreadable

// No step is forgotten, since one may be all that's left of a garden that was replaced.
pub var history = undo.History<Diary>.new(max_steps: Size.largest())

pub live diary = @playthrough.diary
pub live garden = @playthrough.garden
pub live is_over = @garden.week >= calendar.last_week
pub live has_died_out = @garden.living_clumps().is_empty()
pub live waiting = if @is_over { List<Int>() } else { deciding.waiting_clumps(@garden) }
pub live tags = tags.of(@garden.family)
pub live loads = market.loads(@garden.family.bunches, @garden.family.top_ups, @garden.week)
pub live totals = market.totals(@loads)

// Keza's game is played once for each seed, and not after every move.
live seed = @diary.seed
live kezas_loads = opening.kezas_loads(@seed)
pub live kezas_full_loads = market.totals(@kezas_loads[..@garden.week]).full

// Makes some moves as one step for Undo.
pub fn play_all(moves: [Move]) {
  pause()
  if not moves.any(move => tending.is_allowed(@garden, move)) { return }
  @history.record(@diary)
  for move in moves { make(move) }
}

pub fn play(move: Move) { play_all([move]) }

fn make(move: Move) {
  looking_at = selection.clump
  if not @playthrough.play(move) { return }
  save(@diary)
  match move {
    :wait if deciding.new_choices(@garden).first() is some(clump) => selection.visit(clump)
    :choose(_) | :ask_keza(_, true) => selection.go_to_work(looking_at)
    :set_cut(stem, _) | :top_up(stem) => selection.pick(@garden.stem(stem).clump)
    else => selection.pick(looking_at)
  }
}

pub fn pause() { @is_growing = false }

pub fn start_or_stop_growing() { @is_growing = not @is_growing and not @is_over }

// All the weeks of one run are a single step for Undo.
task grow_until_the_next_choice {
  run while @is_growing

  @history.record(@diary)
  loop {
    make(:wait)
    if @is_over or not deciding.new_choices(@garden).is_empty() { break }
    await sleep(time_per_week)
  }

  pause()
}

pub fn take_back() {
  var earlier = copy @diary
  last_move = copy @diary.moves.last()
  if not @history.undo(edit earlier) { return }
  save_and_replay(earlier)

  // The week or the weight that comes back shows only on its stem's line.
  if last_move is some(:set_cut(stem, _) | :top_up(stem)) {
    selection.pick(@garden.stem(stem).clump)
  }
}

pub fn start_over(new_seed: Int) {
  @history.record(@diary)
  selection.show(:hillside)
  save_and_replay(Diary { seed: new_seed })
}

pub fn dismiss_lost_save() { @has_lost_save = false }

fn save(next: Diary) {
  dismiss_lost_save()
  @saved.set(next)
}

fn follow_other_tab() {
  dismiss_lost_save()
  @history.clear()
  replay(@saved.value)
}

fn save_and_replay(next: Diary) {
  save(next)
  replay(next)
}

fn replay(next: Diary) {
  pause()
  @playthrough = Playthrough(next)
  selection.reset()
}
