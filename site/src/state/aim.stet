// Tells a press that's aimed at the grid from one that only lands on it. Times are in milliseconds.
import browser

// A second press makes a double click if it comes this soon, and this many pixels from the first.
const double_press_time = 500.0
const double_press_reach = 100.0

// A click or a tap, and when it ended.
data Press { down: browser.PointerEvent, time: F64 }

var held: browser.PointerEvent? = none
var last_off_grid: Press? = none
var is_typing = false
var last_pick: F64? = none

// These listen before anything else does, since what's pressed may remove itself.
pub fn watch() {
  window.on_pointerdown(event => note_press(event), capture: true)
  window.on_pointerup(_ => note_release(), capture: true)
  window.on_keydown(_ => @is_typing = true, capture: true)
  window.on_change(event => note_change(event), capture: true)
}

fn note_press(event: browser.PointerEvent) {
  @held = if event.target_element?.closest(".board") is none { event } else { none }
  @is_typing = false
}

fn note_release() {
  down = @held.take() else return
  @last_off_grid = Press { down, time: window.performance.now() }
}

// The browser's calendar and file chooser keep their presses from the page, which hears only that
// something was picked, and not where.
fn note_change(event: Event) {
  has_picker = event.target_element?.matches("[type=date], [type=file]") else false
  if has_picker and not @is_typing { @last_pick = window.performance.now() }
}

// Whether this press follows up one on something that has since gone, and so uncovered the grid.
pub fn is_stray(event: PointerEvent) -> Bool {
  if @last_pick is some(time) and event.time_stamp - time <= double_press_time { return true }
  first = @last_off_grid else return false
  if event.time_stamp - first.time > double_press_time { return false }
  (x, y) = (first.down.client_x, first.down.client_y)
  is_still_there = first.down.target_element?.contains(document.element_from_point(x, y)) else false
  not is_still_there and (event.client_x - x).hypot(event.client_y - y) <= double_press_reach
}
