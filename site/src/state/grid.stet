// Which order the grid is shown in, and so where each task and each link is drawn.
import storage
import ../rules/indexes { indexes }
import ../rules/marks { marks }
import ../rules/project { Cell }
import ../rules/spots { Spot }
import ./workspace

// Whether the grid is in working order, or else in the order that the tasks are listed in.
live untangling = storage.slot("untangled", true, shows_notice: false)
pub live is_untangled = @untangling.value

live listed_order = indexes(workspace.project.size())
pub live listed_marks = marks(workspace.project, @listed_order)
pub live shown_order = if @is_untangled { workspace.plan.order } else { @listed_order }
pub live shown_marks = if @is_untangled { workspace.plan.marks } else { @listed_marks }

pub fn show_untangled(is_wanted: Bool) { @untangling.set(is_wanted) }

// The cell that's drawn at a spot, or none if that's off the grid.
pub fn cell_at(spot: Spot) -> Cell? {
  workspace.project.cell(try @shown_order.get(spot.row), try @shown_order.get(spot.column))
}

pub fn spot_of(cell: Cell) -> Spot? {
  Spot { row: try place_of(cell.task), column: try place_of(cell.source) }
}

fn place_of(id: Int) -> Size? { @shown_order.find(try workspace.project.index_of(id)) }
