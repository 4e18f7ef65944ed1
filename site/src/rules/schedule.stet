// When each task runs, in working days that count from 1. Tasks are known by their places.
part proofs/schedule

import ./calendar { ProjectDate, day_of }
import ./marks { Mark, follows }
import ./outline { groups_are_apart }
import ./plan { Plan }
import ./project { Project }
import ./reach { Relation }

// Whether a task starts on its booked day. Without a start date, every task is unbooked.
pub type BookingStatus = unbooked | met | missed(ProjectDate)

// The days on which a task is worked on, and how many it could overrun without moving the finish.
pub data Bar {
  key place: Size,
  first: Int,
  last: Int,
  spare: Int,
  has_estimate: Bool,
  booking_status: BookingStatus,
}

pub fn Bar.is_critical(self) -> Bool { @spare == 0 }

// `bars` has one for each task, in working order.
pub type Schedule {
  pub readonly bars: List<Bar>,
  pub readonly finish: Int,
  pub readonly start_date: ProjectDate?,
}
  // The project finishes when its last task does.
  claim any bar in @bars { bar.last == @finish }
  claim every place, bar in @bars {
    bar.place == place and 1 <= bar.first <= bar.last <= bar.last + bar.spare <= @finish
  }

// Whether the two places are the same, or in one loop.
spec fn are_together(plan: Plan, a: Size, b: Size) -> Bool {
  any group in plan.groups { group.holds(a) and group.holds(b) }
}

// A task waits for each that it needs in its own loop, unless that link is an assumption. It waits
// for each that it needs from elsewhere, and all of that one's loop.
spec fn waits_for(plan: Plan, place: Size, other: Size) -> Bool {
  any mark in plan.marks {
    mark.row == place
      and if are_together(plan, place, mark.column) {
        mark.column == other and not plan.assumptions.has(mark)
      } else {
        are_together(plan, mark.column, other)
      }
  }
}

pub fn schedule_of(project: Project, plan: Plan) -> Schedule? {
  require plan.fits(project)

  // There's a schedule once any task has days. Each task takes its own, or 1 if they're blank.
  claim (result is none) == every task in project.tasks { task.days is none }
  claim if result is some(it) {
    it.bars.size == plan.order.size and every place, bar in it.bars {
      days = project.tasks[plan.order[place]].days
      bar.last - bar.first + 1 == (days else 1) and bar.has_estimate == (days is not none)
    }
  }

  // No task starts before what it waits for has finished.
  claim if result is some(it) {
    every bar in it.bars {
      every other in it.bars {
        if waits_for(plan, bar.place, other.place) { other.last < bar.first }
      }
    }
  }

  // Nor before its booked day. It meets its booking if it starts on that day, and otherwise misses
  // it. Without a start date, it has none.
  claim if result is some(it) {
    it.start_date == project.start_date and every place, bar in it.bars {
      match (project.start_date, project.tasks[plan.order[place]].booking) {
        (some(start), some(date)) => bar.first >= day_of(start, date)
          and bar.booking_status
            == if bar.first == day_of(start, date) { :met } else { :missed(date) }
        else => bar.booking_status == :unbooked
      }
    }
  }

  // Nor does it start later than it has to, unless that's its booked day.
  claim if result is some(it) {
    every bar in it.bars {
      bar.first == 1 or bar.booking_status == :met or any other in it.bars {
        waits_for(plan, bar.place, other.place) and bar.first == other.last + 1
      }
    }
  }

  // If a task uses up its spare days, whatever waits for it is put off by no more than its own.
  claim if result is some(it) {
    every bar in it.bars {
      every other in it.bars {
        if waits_for(plan, other.place, bar.place) {
          bar.last + bar.spare < other.first + other.spare
        }
      }
    }
  }

  // One more day would pass the finish, or put off a task that waits for it by more than that.
  claim if result is some(it) {
    every bar in it.bars {
      bar.last + bar.spare == it.finish or any other in it.bars {
        waits_for(plan, other.place, bar.place)
          and bar.last + bar.spare + 1 == other.first + other.spare
      }
    }
  }

  if project.tasks.all(task => task.days is none) { return none }
  estimates = plan.order.map(task => project.tasks[task].days)
  days: List<Int> = estimates.map(estimate => estimate else 1)
  waits = waits_of(plan)
  booked = plan.order.map(task => booked_for(project.start_date, project.tasks[task].booking))
  earliest = booked.map(it => max(1, it?.day else 1))
  firsts = first_days(waits, days, earliest)
  lasts = List.filled_by(days.size, place => firsts[place] + days[place] - 1)
  finish = lasts.max() else panic("some task has days")
  deadlines = deadlines_of(waits, days, finish)
  prove every place in 0..days.size { lasts[place] <= deadlines[place] } by {
    ends_in_time(waits, days, lasts, finish, deadlines, place)
  }

  bars = List.filled_by(days.size, place => Bar {
    place,
    first: firsts[place],
    last: lasts[place],
    spare: deadlines[place] - lasts[place],
    has_estimate: estimates[place] is not none,
    booking_status: status_of(booked[place], firsts[place]),
  })

  Schedule { bars, finish, start_date: project.start_date }
}

// Whatever the loops and the waiting, nobody is told to start before a result that they build on.
pub proof fn results_come_first(
  project: Project,
  plan: Plan,
  schedule: Schedule,
  later: Size,
  earlier: Size,
) {
  require plan.fits(project)
  require schedule_of(project, plan) == schedule
  require later < plan.order.size and follows(plan.marks, later, earlier)
  claim later == earlier
    or (earlier < later and schedule.bars[earlier].last < schedule.bars[later].first)
  decreases later

  link = plan.marks.first_where(
    mark => mark.row == later and mark.column < later and follows(plan.marks, mark.column, earlier)
  ) else return
  prove waits_for(plan, later, link.column)
  results_come_first(project, plan, schedule, link.column, earlier)
}

// The bars by first day, and then in working order.
pub fn Schedule.by_first_day(self) -> List<Bar> {
  claim is_permutation(result, @bars)
  claim every i in 1..result.size {
    (result[i - 1].first, result[i - 1].place) <= (result[i].first, result[i].place)
  }

  @bars.sorted_by(bar => (bar.first, bar.place))
}

// Which task waits for which.
fn waits_of(plan: Plan) -> Relation {
  claim result.size() == plan.order.size and points_forward(result)
  claim every place in 0..result.size() {
    every other in 0..result.size() { result.has(place, other) == waits_for(plan, place, other) }
  }

  proof groups_are_apart(plan)
  spans = List.filled_by(plan.order.size, place => {
    plan.marks
      .filter(mark => mark.row == place and not mark.is_backward())
      .map(mark => awaited(plan, mark))
  })

  Relation.of(plan.order.size, (place, other) => spans[place].any(span => span.0 <= other < span.1))
}

// Whether each task waits only for earlier ones.
spec fn points_forward(waits: Relation) -> Bool {
  every place in 0..waits.size() {
    every other in place..waits.size() { not waits.has(place, other) }
  }
}

// The start and the end of the places that a forward link makes its task wait for.
fn awaited(plan: Plan, mark: Mark) -> (Int, Int) {
  claim every other: Size {
    (result.0 <= other < result.1)
      == if are_together(plan, mark.row, mark.column) {
        mark.column == other
      } else {
        are_together(plan, mark.column, other)
      }
  }

  proof groups_are_apart(plan)
  group = plan.groups.first_where(it => it.holds(mark.column)) else panic("each task has a group")
  if group.holds(mark.row) { (mark.column, mark.column + 1) } else { (group.start, group.end) }
}

// A booking that counts, with the number of its working day, which is under 1 before day 1.
data Booked { date: ProjectDate, day: Int }

fn booked_for(start_date: ProjectDate?, booking: ProjectDate?) -> Booked? {
  date = try booking
  Booked { date, day: day_of(try start_date, date) }
}

fn status_of(booked: Booked?, first: Int) -> BookingStatus {
  it = booked else return :unbooked
  if first == it.day { :met } else { :missed(it.date) }
}

// `earliest` has the day on which each task would start if it waited for nothing.
fn first_days(waits: Relation, days: [Int], earliest: [Int]) -> List<Int> {
  proved require waits.size() == days.size == earliest.size
  claim result.size == days.size
  claim every place, first in result {
    first >= earliest[place] and every other in 0..place {
      if waits.has(place, other) { result[other] + days[other] <= first }
    }
  }

  claim every place, first in result {
    first == earliest[place] or any other in 0..place {
      waits.has(place, other) and result[other] + days[other] == first
    }
  }

  var firsts = List<Int>()
  for place in 0..days.size {
    var first = earliest[place]
    for other in 0..place {
      if waits.has(place, other) { first = max(first, firsts[other] + days[other]) }
    }

    firsts.push(first)
  }

  firsts
}

// The last day on which each task could end, and still leave time for all that waits for it.
fn deadlines_of(waits: Relation, days: [Int], finish: Int) -> List<Int> {
  proved require waits.size() == days.size
  claim result.size == days.size
  claim every place, deadline in result {
    deadline <= finish and every other in place + 1..days.size {
      if waits.has(other, place) { deadline <= result[other] - days[other] }
    }
  }

  claim every place, deadline in result {
    deadline == finish or any other in place + 1..days.size {
      waits.has(other, place) and deadline == result[other] - days[other]
    }
  }

  var deadlines = List.filled(days.size, finish)
  for place in reverse 0..days.size {
    var deadline = finish
    for other in place + 1..days.size {
      if waits.has(other, place) { deadline = min(deadline, deadlines[other] - days[other]) }
    }

    deadlines[place] = deadline
  }

  deadlines
}
