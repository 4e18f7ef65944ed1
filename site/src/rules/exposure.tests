import ./helpers { booked_tangle, sketch, timed_tangle, with_days }
import ./plan { untangle }
import ./schedule { schedule_of }
import ./schedule_model { is_forward, model_of }

test "a task that starts before the check isn't at risk unless it builds on the assumption" {
  // A assumes D, and C assumes E. B follows from A, but C doesn't, and E starts after D.
  project = with_days(sketch(["...w.", "s....", "....w", "sss..", "...s."]), [1, 2, 9, 4, 5])
  plan = untangle(project)
  schedule = schedule_of(project, plan) else panic("it has days")
  found = exposure(plan, schedule, plan.assumptions[0])
  expect found.at_risk.map(bar => bar.place) == [0, 1, 3]
  expect (found.needed, found.checked, found.work, found.delay) == (1, 13, 7, 7)
}

test "each assumption risks what it does in a project that's run a day at a time" (seed: u16) {
  set_time_limit(120s)
  project = each(timed_tangle(seed), booked_tangle(seed))
  (plan, model) = (untangle(project), model_of(project))
  schedule = schedule_of(project, plan) else panic("it has days")
  spans = model.run()
  forward = project.links.keys().filter(cell => is_forward(model.order, cell))
  for mark in plan.assumptions {
    (own, check) = (mark.cell.task, spans[mark.cell.source].1)
    var builders: List<Int> = [own]
    for id in model.order {
      if forward.any(cell => cell.task == id and builders.has(cell.source)) { builders.push(id) }
    }

    started = builders.filter(id => id == own or spans[id].0 <= check)
    var work = 0
    for day in 1..=check {
      work += started.count(id => spans[id].0 <= day <= spans[id].1)
    }

    found = exposure(plan, schedule, mark)
    expect (found.needed, found.checked, found.work) == (spans[own].0, check, work)
    expect found.at_risk.map(bar => model.order[bar.place]) == started
    expect found.delay == model.finish(held: Map.of([own], id => (id, check + 1))) - model.finish()
  }
}
