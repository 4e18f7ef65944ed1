// Tells a press that's aimed at the grid from one that only lands on it. Times are in milliseconds.
import browser

// A second press makes a double click if it comes this soon, and this many pixels from the first.
const double_press_time = 500.0
const double_press_reach = 100.0

// A touch that comes sooner than this after a scroll is taken to be stopping it.
const scroll_rest_time = 300.0

// How many pixels a click or a tap may move without becoming a drag.
const click_slip = 5.0
const tap_slip = 20.0

// A click or a tap, and when it ended.
data Press { down: browser.PointerEvent, time: F64 }

var held: browser.PointerEvent? = none
var last_off_grid: Press? = none
var is_typing = false
var last_pick: F64? = none
var last_scroll: F64? = none

// The latest press on the grid.
var landing: PointerEvent? = none

pub fn watch() {
  // These hear an event before its target does, since that may remove itself.
  window.on_pointerdown(event => note_press(event), capture: true)
  window.on_pointerup(_ => note_release(), capture: true)
  window.on_keydown(_ => @is_typing = true, capture: true)
  window.on_change(event => note_change(event), capture: true)
  window.on_scroll(_ => note_scroll())

  // This is what scrolls once a pinch has zoomed the page.
  if window.visual_viewport is some(viewport) { viewport.on_scroll(_ => note_scroll()) }
}

pub fn note_scroll() { @last_scroll = window.performance.now() }

pub fn note_landing(event: PointerEvent) { @landing = event }

fn note_press(event: browser.PointerEvent) {
  @held = if event.target_element?.closest(".board") is none { event } else { none }
  @is_typing = false
}

fn note_release() {
  down = @held.take() else return
  @last_off_grid = Press { down, time: window.performance.now() }
}

// The browser's calendar and file chooser keep their presses from the page, which hears only that
// something was picked, and not where.
fn note_change(event: Event) {
  has_picker = event.target_element?.matches("[type=date], [type=file]") else false
  if has_picker and not @is_typing { @last_pick = window.performance.now() }
}

// Whether a press on the grid was meant for something else, and so should paint nothing.
pub fn is_stray(event: PointerEvent) -> Bool {
  ((event.touch or event.pen) and is_within(event, scroll_rest_time, @last_scroll))
    or is_within(event, double_press_time, @last_pick)
    or is_second_press(event)
}

// Whether this press follows up one on something that has since gone, and so uncovered the grid.
fn is_second_press(event: PointerEvent) -> Bool {
  first = @last_off_grid else return false
  if not is_within(event, double_press_time, first.time) { return false }
  (x, y) = (first.down.client_x, first.down.client_y)
  is_still_there = first.down.target_element?.contains(document.element_from_point(x, y)) else false
  not is_still_there and (event.client_x - x).hypot(event.client_y - y) <= double_press_reach
}

fn is_within(event: PointerEvent, limit: F64, since: F64?) -> Bool {
  since is some(time) and event.time_stamp - time <= limit
}

pub fn is_dragged(event: PointerEvent) -> Bool {
  from = @landing else return false
  slip = if event.touch { tap_slip } else { click_slip }
  from.id == event.id and (event.x - from.x).hypot(event.y - from.y) > slip
}
