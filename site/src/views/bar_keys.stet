// The keys of a chart whose bars have tooltips. Tab stops at its first bar, and the arrows, Home
// and End go to the others.
import widgets/list_keys

pub fn tab_index(at: Int) -> Int {
  if at == 0 { 0 } else { -1 }
}

// `bars` is a selector for the chart's bars, and `at` is the position of the one with the focus.
pub fn press(event: KeyEvent, bars: Str, at: Int, count: Int) {
  // With these, an arrow is the browser's Back or Forward.
  if event.alt or event.meta { return }
  move = list_keys.move_for(event.key, :row) else return
  event.prevent_default()
  if list_keys.item_after(move, at, count, :stop, _ => true) is some(next) {
    Window.focus_match(bars, next)
  }
}
