import ./helpers { house, longest, sketch, timed_house, timed_tangle, with_days }
import ./plan { untangle }
import ./schedule_model { model_of }

fn scheduled(project: Project) -> Schedule {
  schedule_of(project, untangle(project)) else panic("it has no days")
}

// Each task's first day, last day and spare days, in working order.
fn figures(project: Project) -> List<(Int, Int, Int)> {
  scheduled(project).bars.map(bar => (bar.first, bar.last, bar.spare))
}

test "there's no schedule until a task has days" {
  project = each(Project(), house())
  expect schedule_of(project, untangle(project)) is none
}

test "a loop's tasks overlap, and what needs one of them waits for them all" {
  expect figures(timed_house()) == [(1, 3, 0), (4, 8, 0), (4, 5, 3), (1, 2, 10), (9, 12, 0)]
  expect scheduled(timed_house()).by_first_day().map(bar => bar.place) == [0, 3, 1, 2, 4]
}

test "a task doesn't wait for its stage" {
  expect figures(with_days(sketch(["...", "...", "s.."]), [2, 9, 0]))
    == [(1, 2, 6), (1, 9, 0), (3, 3, 6)]
}

test "an assumption isn't waited for, whatever its answer" {
  var project = with_days(sketch([".w", "s."]), [2, 3])
  project.set_answer(project.cell(1, 0), :refused)
  project.set_answer(project.cell(0, 1), each(:open, :agreed, :refused))
  expect figures(project) == [(1, 2, 0), (3, 5, 0)]
}

test "the longest project ends on day 79,920, and all of it is critical" {
  schedule = scheduled(longest())
  expect schedule.finish == 79_920 and schedule.bars.all(bar => bar.is_critical())
}

test "each task's days and spare days are those of a project that's run a day at a time" (
  seed: u16,
) {
  set_time_limit(120s)
  project = timed_tangle(seed)
  (schedule, model) = (scheduled(project), model_of(project))
  spans = model.run()
  expect schedule.finish == model.finish() and schedule.bars.size == model.order.size
  for place, id in model.order {
    bar = schedule.bars[place]
    expect (bar.first, bar.last) == spans[id]
    expect model.finish_if_overrun(id, bar.spare) == schedule.finish
    expect model.finish_if_overrun(id, bar.spare + 1) > schedule.finish
  }
}
