// What rides on an assumption.
import ./marks { Mark }
import ./plan { Plan }

// Both lists have tasks' ids, and begin with the task that makes the assumption.
// - `at_risk` is all the work that's been built on it by the time that the real result is known.
// - `circle` is a shortest way from there, by forward links, to the task that has the real result.
pub data Rework { at_risk: List<Int>, circle: List<Int> }

pub fn rework(plan: Plan, assumption: Mark) -> Rework {
  // For each task at risk, a shortest way to it. Marks come row by row, so one pass finds them all.
  var ways = Map<Int, List<Int>>()
  ways[assumption.cell.task] = [assumption.cell.task]
  for mark in plan.marks {
    if mark.row > assumption.column { break }
    if mark.is_backward() { continue }
    way = (ways.get(mark.cell.source) else continue) + [mark.cell.task]
    if ways.get(mark.cell.task) is some(known) and known.size <= way.size { continue }
    ways[mark.cell.task] = way
  }

  Rework { at_risk: ways.keys(), circle: ways.get(assumption.cell.source) else [] }
}
