// Why no task's spare days are negative.
part of schedule

// No task ends after its deadline, since none that waits for it does.
proof fn ends_in_time(
  waits: Relation,
  days: [Int],
  lasts: [Int],
  finish: Int,
  deadlines: [Int],
  place: Size,
) {
  require waits.size() == days.size == lasts.size == deadlines.size and place < days.size
  require every at, last in lasts {
    last <= finish and every other in 0..at {
      if waits.has(at, other) { lasts[other] <= last - days[at] }
    }
  }

  require every at, deadline in deadlines {
    deadline == finish or any other in at + 1..days.size {
      waits.has(other, at) and deadline == deadlines[other] - days[other]
    }
  }

  claim lasts[place] <= deadlines[place]
  decreases days.size - place

  prove every later in place + 1..days.size { lasts[later] <= deadlines[later] } by {
    ends_in_time(waits, days, lasts, finish, deadlines, later)
  }
}
