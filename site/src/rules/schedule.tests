import ./calendar { parse_date }
import ./helpers {
  booked_tangle, dated_house, house, longest, sketch, timed_house, timed_tangle, with_days,
}
import ./plan { untangle }
import ./schedule_model { model_of }
import ./schedule_words { day_text, remark, span_text }

fn scheduled(project: Project) -> Schedule {
  schedule_of(project, untangle(project)) else panic("it has no days")
}

// Each task's first day, last day and spare days, in working order.
fn figures(project: Project) -> List<(Int, Int, Int)> {
  scheduled(project).bars.map(bar => (bar.first, bar.last, bar.spare))
}

test "there's no schedule until a task has days" {
  project = each(Project(), house())
  expect schedule_of(project, untangle(project)) is none
}

test "a loop's tasks overlap, and what needs one of them waits for them all" {
  expect figures(timed_house()) == [(1, 3, 0), (4, 8, 0), (4, 5, 3), (1, 2, 10), (9, 12, 0)]
  expect scheduled(timed_house()).by_first_day().map(bar => bar.place) == [0, 3, 1, 2, 4]
}

test "a task doesn't wait for its stage" {
  expect figures(with_days(sketch(["...", "...", "s.."]), [2, 9, 0]))
    == [(1, 2, 6), (1, 9, 0), (3, 3, 6)]
}

test "an assumption isn't waited for, whatever its answer" {
  var project = with_days(sketch([".w", "s."]), [2, 3])
  project.set_answer(project.cell(1, 0), :refused)
  project.set_answer(project.cell(0, 1), each(:open, :agreed, :refused))
  expect figures(project) == [(1, 2, 0), (3, 5, 0)]
}

test "the longest project ends on day 79,920, and all of it is critical" {
  schedule = scheduled(longest())
  expect schedule.finish == 79_920 and schedule.bars.all(bar => bar.is_critical())
}

test "each task's days and spare days are those of a project that's run a day at a time" (
  seed: u16,
) {
  set_time_limit(120s)
  project = each(timed_tangle(seed), booked_tangle(seed))
  (schedule, model) = (scheduled(project), model_of(project))
  spans = model.run()
  expect schedule.finish == model.finish() and schedule.bars.size == model.order.size
  for place, id in model.order {
    bar = schedule.bars[place]
    expect (bar.first, bar.last) == spans[id]
    expect (bar.booking_status == :met) == (model.booked.get(id) == bar.first)
    expect model.finish_if_overrun(id, bar.spare) == schedule.finish
    expect model.finish_if_overrun(id, bar.spare + 1) > schedule.finish
  }
}

// The line of one task of the house, once it's booked.
fn line_if_booked(name: Str, date: Str) -> Text {
  var project = dated_house()
  index = project.tasks.find_where(task => task.name == name) else panic("there's no {name}")
  project.set_booking(project.tasks[index].id, parse_date(date))
  schedule = scheduled(project)
  bar = schedule.bars[untangle(project).order.find(index) else panic("each task has a place")]
  "{span_text(schedule, bar)}, {remark(bar)}"
}

test "a booking is met on the very day that its task is ready, and missed the day before" {
  expect line_if_booked("Permit", "2027-01-21") == "21 Jan 2027 to 26 Jan 2027, critical (booked)"
  expect line_if_booked("Permit", "2027-01-20")
    == "21 Jan 2027 to 26 Jan 2027, critical (misses its booking of 20 Jan 2027)"
}

test "a booking for the weekend before day 1 is met, and an earlier one is missed as it was entered" {
  usual = "11 Jan 2027 to 12 Jan 2027, 10 days spare"
  expect line_if_booked("Survey", each("2027-01-09", "2027-01-10")) == "{usual} (booked)"
  expect line_if_booked("Survey", "2027-01-08") == "{usual} (misses its booking of 8 Jan 2027)"
  expect line_if_booked("Survey", "2027-01-02") == "{usual} (misses its booking of 2 Jan 2027)"
}

test "without a start date, bookings do nothing" (seed: u16) {
  var project = booked_tangle(seed)
  project.set_start_date(none)
  expect scheduled(project) == scheduled(timed_tangle(seed))
}

test "a booking makes no schedule by itself" {
  var project = with_days(dated_house(), [0, 0, 0, 0, 0])
  project.set_booking(5, parse_date("2027-01-18"))
  expect schedule_of(project, untangle(project)) is none
}

test "the longest project can be booked for the last day of the range" {
  var project = longest()
  project.set_start_date(parse_date("2000-01-01"))
  project.set_booking(1, parse_date("2099-12-31"))
  schedule = scheduled(project)
  expect day_text(schedule, schedule.bars[0].first) == "31 Dec 2099"
  expect day_text(schedule, schedule.finish) == "3 May 2406"
}
