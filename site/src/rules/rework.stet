// What rides on an assumption.
part proofs/rework

import ./marks { Mark, are_row_by_row, follows, have_one_place_each }
import ./plan { Plan }

// Both lists have tasks' ids, and begin with the task that makes the assumption.
// - `at_risk` is all the work that's been built on it by the time that the real result is known.
// - `circle` is a shortest way from there, by forward links, to the task that has the real result.
pub data Rework { at_risk: List<Int>, circle: List<Int> }

// Whether the way goes from one task to the other, each task on it needing the one before by a link
// that points forward.
spec fn goes_forward(all_marks: [Mark], way: [Int], from: Int, to: Int) -> Bool {
  way.first() == from and way.last() == to and every i in 1..way.size {
    any mark in all_marks {
      mark.cell.task == way[i] and mark.cell.source == way[i - 1] and mark.column < mark.row
    }
  }
}

pub fn rework(plan: Plan, assumption: Mark) -> Rework {
  spec is_listed = plan.assumptions.has(assumption)

  // What's to be revisited is all the work that builds on the assumption, up to its source, and no
  // other.
  claim if is_listed {
    every mark in plan.marks {
      result.at_risk.has(mark.cell.task)
        == (mark.row <= assumption.column and follows(plan.marks, mark.row, assumption.row))
    }
  }

  claim if is_listed {
    every id in result.at_risk {
      any mark in plan.marks { mark.cell.task == id }
    }
  }

  claim if is_listed {
    goes_forward(plan.marks, result.circle, assumption.cell.task, assumption.cell.source)
  }

  // For each task at risk, a shortest way to it. Marks come row by row, so one pass finds them all.
  var ways = Map<Int, List<Int>>()
  ways[assumption.cell.task] = [assumption.cell.task]
  spec var done: Size = 0
  for at, mark in plan.marks {
    invariant done == at and every earlier in plan.marks[..at] { earlier.row <= assumption.column }
    invariant if is_listed { has_found(plan.marks, assumption, ways.keys(), at) }
    invariant if is_listed {
      every id, way in ways { goes_forward(plan.marks, way, assumption.cell.task, id) }
    }

    proof if is_listed { one_more_mark(plan.marks, assumption, ways.keys(), at) }
    if mark.row > assumption.column { break }
    spec done += 1
    if mark.is_backward() { continue }
    way = (ways.get(mark.cell.source) else continue) + [mark.cell.task]
    if ways.get(mark.cell.task) is some(known) and known.size <= way.size { continue }
    spec ids = ways.keys()
    prove ids.has(mark.cell.source)
    prove if is_listed { mark.column < mark.row or ids.has(mark.cell.task) }
    ways[mark.cell.task] = way
    prove ways.keys() == if ids.has(mark.cell.task) { ids } else { ids + [mark.cell.task] }
  }

  proof if is_listed { pass_is_over(plan.marks, assumption, ways.keys(), done) }
  Rework { at_risk: ways.keys(), circle: ways.get(assumption.cell.source) else [] }
}
