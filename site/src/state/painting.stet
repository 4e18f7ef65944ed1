// The brush, and the stroke that's being made with it. A stroke changes the project only when it
// ends, so the rows hold still under the pointer, and one that's interrupted leaves nothing behind.
// Whether a press makes a stroke at all is up to aim.stet.
import widgets/toasts
import ../rules/project { Cell, Strength }
import ../rules/spots { Spot, line }
import ./grid
import ./workspace

pub data Stroke { pointer: Int, last: Spot, cells: List<Cell> }

// With no strength, the brush is an eraser.
pub var brush: Strength? = :medium
pub var stroke: Stroke? = none

pub fn choose_brush(strength: Strength?) { @brush = strength }

pub fn begin_stroke(pointer: Int, spot: Spot) {
  cell = grid.cell_at(spot) else return
  @stroke = Stroke { pointer, last: spot, cells: [cell] }
}

// A drag can run past the visible edge of a grid that scrolls, and paints nothing there.
pub fn extend_stroke(pointer: Int, spot: Spot, is_in_sight: fn(Spot) -> Bool) {
  if edit @stroke is some(stroke) and stroke.pointer == pointer {
    for crossed in line(stroke.last, spot) {
      cell = grid.cell_at(crossed) else continue
      if is_in_sight(crossed) and not stroke.cells.has(cell) { stroke.cells.push(cell) }
    }

    stroke.last = spot
  }
}

pub fn end_stroke(pointer: Int) {
  if @stroke?.pointer != pointer { return }
  cells = (replace(edit @stroke, none) else return).cells
  if cells.size == 1 { dab(cells[0]) } else { paint(cells, @brush) }
}

pub fn cancel_stroke() { @stroke = none }

// Paints one cell, or clears it if it already has the brush's strength.
pub fn dab(cell: Cell) {
  is_painted = workspace.project.links.get(cell)?.strength == @brush
  paint([cell], if is_painted { none } else { @brush })
}

fn paint(cells: [Cell], strength: Strength?) {
  noted = cells.count(cell => workspace.project.links.get(cell)?.has_notes() else false)
  workspace.change(project => {
    for cell in cells { project.paint(cell, strength) }
  })

  if strength is none and noted > 0 {
    links = noted.with_noun("link", "links")
    them = if noted == 1 { "it" } else { "them" }
    toasts.show("Cleared {links} with wording or an answer. Undo brings {them} back.")
  }
}
