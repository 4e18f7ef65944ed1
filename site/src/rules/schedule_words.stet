// How the Schedule tab, the cards and the brief put a schedule into words.
import ./calendar { booked_day, date_of, date_text }
import ./plan { Plan }
import ./project { Project }
import ./schedule { Bar, Schedule, schedule_of }

// Such as "day 12", or "26 Jan 2027" if the project has a start date.
pub fn day_text(schedule: Schedule, day: Int) -> Text {
  if schedule.start_date is some(start) {
    date_text(date_of(start, day))
  } else {
    "day {day.with_commas()}"
  }
}

pub fn span_text(schedule: Schedule, bar: Bar) -> Text {
  "{day_text(schedule, bar.first)} to {day_text(schedule, bar.last)}"
}

// Such as "critical", or "1 day spare (no estimate) (booked)".
pub fn remark(bar: Bar) -> Text {
  claim result.ends_with("(booked)") == (bar.booking_status == :met)

  spare = if bar.is_critical() { "critical" } else { "{count_days(bar.spare)} spare" }
  start = if bar.has_estimate { spare } else { "{spare} (no estimate)" }
  match bar.booking_status {
    :unbooked => start
    :met => "{start} (booked)"
    :missed(date) => "{start} (misses its booking of {date_text(date)})"
  }
}

pub fn count_days(count: Int) -> Text { count.with_noun("day", "days") }

// The client is never told that a task is booked unless the calendar has it start on its booked
// day.
pub proof fn booked_tasks_start_as_booked(
  project: Project,
  plan: Plan,
  schedule: Schedule,
  place: Size,
) {
  require plan.fits(project)
  require schedule_of(project, plan) == schedule and place < plan.order.size

  bar = schedule.bars[place]
  claim if remark(bar) returns text {
    if text.ends_with("(booked)") {
      match (schedule.start_date, project.tasks[plan.order[place]].booking) {
        (some(start), some(date)) => date_of(start, bar.first).day_number() == booked_day(date)
        else => false
      }
    }
  }
}
