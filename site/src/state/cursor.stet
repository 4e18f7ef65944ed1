// The cell that the pointer or the arrow keys are on. It stays with its two tasks as they move.
import ../rules/project { Cell }
import ../rules/spots { Spot }
import ./grid
import ./workspace

var pointed: Cell? = none

// Pointing at something in the panel shows its cell, but the keys never paint there.
var previewed: Cell? = none

live shown = if @previewed is none { @pointed } else { @previewed }

// These are none once either task has been removed.
pub live spot = grid.spot_of(try @shown)
pub live cell = if @spot is none { none } else { @shown }

pub fn point_at(target: Cell?) {
  @pointed = target
  if target is not none { @previewed = none }
}

pub fn preview(target: Cell) { @previewed = target }

// Ends a preview, unless it has already moved on from this cell.
pub fn leave(target: Cell) {
  if @previewed == target { @previewed = none }
}

// Brings the cursor back from any preview, and returns its cell.
pub fn resume() -> Cell? {
  @previewed = none
  @cell
}

// If there's no cursor, this puts it in the first cell.
pub fn step(down: Int, right: Int) {
  @previewed = none
  to = if @spot is some(from) {
    Spot { row: from.row + down, column: from.column + right }
  } else {
    Spot { row: 0, column: 0 }
  }

  if grid.cell_at(to) is some(next) { @pointed = next }
}
