// Decides whether a *press* on the grid, which is a click or a touch, paints, and which cells. One
// that only lands there, and wasn't aimed, paints nothing.
import browser
import ../rules/spots { Spot }
import ./cursor
import ./grid
import ./painting
import ./workspace

// This matches --slide in style.css.
const slide_time = 700ms

// A second press makes a double click if it comes within this many milliseconds and pixels.
const double_press_time = 500.0
const double_press_reach = 100.0

// A touch that comes within this many milliseconds of a scroll is taken to be stopping it.
const scroll_rest_time = 300.0

// How many pixels a click or a tap may move without becoming a drag.
const click_slip = 5.0
const tap_slip = 20.0

type Input = key | press

data Released { down: browser.PointerEvent, time: F64 }

// What a press is judged against. Each field has the latest thing of its kind.
data Latest {
  input: Input = :press,
  on_grid: PointerEvent? = none,
  held_off_grid: browser.PointerEvent? = none,
  released_off_grid: Released? = none,
  pick_time: F64? = none,
  scroll_time: F64? = none,
}

var latest = Latest {}

// The tasks' ids from top to bottom, and what they were when the rows last came to rest.
live row_ids = grid.shown_order.map(task => workspace.project.tasks[task].id)
var resting_ids: List<Int>? = @row_ids

task wait_for_rows {
  restart on @row_ids

  if @resting_ids == @row_ids { return }
  @resting_ids = none
  await sleep(slide_time)
  @resting_ids = @row_ids
}

// The grid passes its pointer's events to these three.
pub fn press(event: PointerEvent) {
  if event.button != 0 { return }
  cursor.point_at(grid.cell_at(spot_under(event)))
  @latest.on_grid = event
  if not is_stray(event) { painting.begin_stroke(event.id, spot_under(event)) }
}

pub fn move(event: PointerEvent) {
  // A finger paints only where it landed, since one that's dragged scrolls.
  if event.touch { return }
  cursor.point_at(grid.cell_at(spot_under(event)))
  if not is_dragged(event) { return }
  painting.extend_stroke(event.id, spot_under(event), spot => is_in_sight(event, spot))
}

pub fn release(event: PointerEvent) {
  // A busy page may hear of a flick only as a touch that ends far from where it began.
  if event.touch and is_dragged(event) {
    note_scroll()
    painting.cancel_stroke()
  } else {
    painting.end_stroke(event.id)
  }
}

// Whether the press can't have been aimed at the cell that it's on: the rows are sliding, or it
// stops a scroll, or it follows up a press on something else.
fn is_stray(event: PointerEvent) -> Bool {
  @resting_ids != @row_ids
    or ((event.touch or event.pen) and is_within(event, scroll_rest_time, @latest.scroll_time))
    or is_within(event, double_press_time, @latest.pick_time)
    or is_second_press(event)
}

// Whether this press follows up one on something that has since gone, and so uncovered the grid.
fn is_second_press(event: PointerEvent) -> Bool {
  first = @latest.released_off_grid else return false
  if not is_within(event, double_press_time, first.time) { return false }
  (x, y) = (first.down.client_x, first.down.client_y)
  is_still_there = first.down.target_element?.contains(document.element_from_point(x, y)) else false
  not is_still_there and (event.client_x - x).hypot(event.client_y - y) <= double_press_reach
}

fn is_within(event: PointerEvent, limit: F64, since: F64?) -> Bool {
  since is some(time) and event.time_stamp - time <= limit
}

fn is_dragged(event: PointerEvent) -> Bool {
  from = @latest.on_grid else return false
  slip = if event.touch { tap_slip } else { click_slip }
  from.id == event.id and (event.x - from.x).hypot(event.y - from.y) > slip
}

// Whether the middle of a spot shows, and isn't scrolled away or behind the names.
fn is_in_sight(event: PointerEvent, spot: Spot) -> Bool {
  side = event.width / F64(workspace.project.size())
  x = event.client_x - event.x + (F64(spot.column) + 0.5) * side
  y = event.client_y - event.y + (F64(spot.row) + 0.5) * side
  document.element_from_point(x, y)?.closest(".board") is not none
}

fn spot_under(event: PointerEvent) -> Spot {
  size = F64(workspace.project.size())
  Spot {
    row: (event.y / event.height * size).floor().to_int_clamped(-1000, 1000),
    column: (event.x / event.width * size).floor().to_int_clamped(-1000, 1000),
  }
}

// Starts keeping track of what happens off the grid.
pub fn watch() {
  // These hear an event before its target does, since that may remove itself.
  window.on_pointerdown(event => note_press(event), capture: true)
  window.on_pointerup(_ => note_release(), capture: true)
  window.on_keydown(_ => @latest.input = :key, capture: true)
  window.on_change(event => note_change(event), capture: true)
  window.on_scroll(_ => note_scroll())

  // This is what scrolls once a pinch has zoomed the page.
  if window.visual_viewport is some(viewport) { viewport.on_scroll(_ => note_scroll()) }
}

pub fn note_scroll() { @latest.scroll_time = window.performance.now() }

fn note_press(event: browser.PointerEvent) {
  @latest.input = :press
  is_off_grid = event.target_element?.closest(".board") is none
  @latest.held_off_grid = if is_off_grid { event } else { none }
}

fn note_release() {
  down = @latest.held_off_grid.take() else return
  @latest.released_off_grid = Released { down, time: window.performance.now() }
}

// The browser's calendar and file chooser keep their presses from the page, which hears only that
// something was picked, and not where. A change that follows a key wasn't made by a press.
fn note_change(event: Event) {
  has_picker = event.target_element?.matches("[type=date], [type=file]") else false
  if has_picker and @latest.input == :press { @latest.pick_time = window.performance.now() }
}
