// The cell that the pointer or the arrow keys are on. It stays with its two tasks as they move.
import ../rules/project { Cell }
import ../rules/spots { Spot }
import ./workspace

var pointed: Cell? = none

// These are none once either task has been removed.
pub live spot = workspace.spot_of(try @pointed)
pub live cell = if @spot is none { none } else { @pointed }

pub fn point_at(target: Cell?) { @pointed = target }

// Hides the cursor, unless it has already moved on from this cell.
pub fn leave(target: Cell) {
  if @pointed == target { @pointed = none }
}

// If there's no cursor, this puts it in the first cell.
pub fn step(down: Int, right: Int) {
  to = if @spot is some(from) {
    Spot { row: from.row + down, column: from.column + right }
  } else {
    Spot { row: 0, column: 0 }
  }

  if workspace.cell_at(to) is some(next) { @pointed = next }
}
