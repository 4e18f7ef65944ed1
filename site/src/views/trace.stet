// Draws the circle that an assumption breaks, the way that information goes round it: along a
// task's column to a mark, and then along that mark's row to the task that needs it.
import ../rules/project { Cell }
import ../rules/rework { rework }
import ../rules/spots { Spot }
import ../state/cursor
import ../state/grid
import ../state/workspace

pub view Trace() {
  assumption = workspace.plan.assumptions.first_where(mark => mark.cell == cursor.cell) else return
  size = workspace.project.size()

  <svg class="trace" viewBox="-0.5 -0.5 {size} {size}" aria-hidden="true">
    <polygon
      points={
        corners(rework(workspace.plan, assumption).circle)
          .map(spot => "{spot.column},{spot.row}")
          .join(" ")
      }
    />
  </svg>
}

fn corners(circle: [Int]) -> List<Spot> {
  var cells = List<Cell>()
  for i, source in circle {
    cells.push(Cell { task: source, source })
    cells.push(Cell { task: circle[(i + 1) % circle.size], source })
  }

  cells.filter_map(cell => grid.spot_of(cell))
}
