// What a wrong assumption would cost, once there's a schedule.
import ./marks { Mark, follows }
import ./plan { Plan }
import ./project { Project }
import ./schedule { Bar, Schedule, results_come_first, schedule_of }

// The assumption is needed on the day `needed`, and checked after the day `checked`.
// - `at_risk` has the tasks to revisit, in working order.
// - `work` is the days worked on those by the check.
// - `delay` is how much later the project would finish if its task started after the check.
pub data Exposure { needed: Int, checked: Int, at_risk: List<Bar>, work: Int, delay: Int }

pub fn exposure(plan: Plan, schedule: Schedule, assumption: Mark) -> Exposure {
  require assumption.row < assumption.column < schedule.bars.size == plan.order.size

  claim result.needed == schedule.bars[assumption.row].first
  claim result.checked == schedule.bars[assumption.column].last

  // The list has exactly the tasks that have started building on the assumption by its check.
  claim result.at_risk == schedule.bars.filter(
    bar => follows(plan.marks, bar.place, assumption.row) and bar.first <= result.checked
  )

  (own, checked) = (schedule.bars[assumption.row], schedule.bars[assumption.column].last)
  is_follower = followers(plan, assumption.row)
  at_risk = schedule.bars.filter(bar => is_follower[bar.place] and bar.first <= checked)
  Exposure {
    needed: own.first,
    checked,
    at_risk,
    work: at_risk.sum(bar => min(bar.last, checked) - bar.first + 1),
    delay: max(0, checked + 1 - own.first - own.spare),
  }
}

// The client is never told that an assumption is checked before it's needed, or that it risks
// nothing: its own task and its source are always to be revisited.
pub proof fn something_is_at_risk(project: Project, plan: Plan, schedule: Schedule, mark: Mark) {
  require plan.fits(project)
  require schedule_of(project, plan) == schedule and plan.assumptions.has(mark)
  claim if exposure(plan, schedule, mark) returns found {
    found.needed < found.checked
      and found.at_risk.has(schedule.bars[mark.row])
      and found.at_risk.has(schedule.bars[mark.column])
  }

  results_come_first(project, plan, schedule, mark.column, mark.row)
}

// Whether each place is `first`, or builds on it. Marks come row by row, so one pass finds them
// all.
fn followers(plan: Plan, first: Size) -> List<Bool> {
  claim result.size == plan.order.size
  claim every place, is_found in result { is_found == follows(plan.marks, place, first) }

  var found = List.filled_by(plan.order.size, place => place == first)
  for at, mark in plan.marks {
    invariant every place, is_found in found {
      is_found
        == (place == first or any done in plan.marks[..at] {
          done.row == place and done.column < place and follows(plan.marks, done.column, first)
        })
    }

    if mark.column < mark.row and found[mark.column] { found[mark.row] = true }
  }

  found
}
