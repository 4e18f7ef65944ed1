// The lemmas that show that sorting the assumptions into their loops loses none of them.
part of outline

pub proof fn groups_are_apart(plan: Plan) {
  claim every j, later in plan.groups {
    every i in 0..j { plan.groups[i].end <= later.start }
  }
}

proof fn loops_hold_their_assumptions(plan: Plan) {
  claim every group in plan.groups {
    every mark in plan.assumptions {
      if group.holds(mark.row) { group.holds(mark.column) }
    }
  }

  groups_are_apart(plan)
}

proof fn sections_join_up(sections: [Section], assumptions: [Mark]) {
  require are_row_by_row(assumptions)
  require every j, later in sections {
    every i in 0..j { sections[i].own.group.end <= later.own.group.start }
  }

  require every section in sections {
    section.assumptions == assumptions.filter(mark => section.own.group.holds(mark.row))
  }

  require every mark in assumptions {
    any section in sections { section.own.group.holds(mark.row) }
  }

  claim sections.flat_map(section => section.assumptions) == assumptions
  decreases sections.size

  last = sections.last() else return

  // The last section has the assumptions from some point on, and the others have those before it.
  cut = count_above(assumptions, last.own.group.start)
  (above, below) = (assumptions[..cut], assumptions[cut..])
  prove every section in sections[..sections.size - 1] {
    section.assumptions == above.filter(mark => section.own.group.holds(mark.row))
  } by {
    filter_none(below, mark => section.own.group.holds(mark.row))
  }

  filter_all(below, mark => last.own.group.holds(mark.row))
  sections_join_up(sections[..sections.size - 1], above)
}

spec fn count_above(marks: [Mark], row: Int) -> Int {
  require are_row_by_row(marks)
  claim 0 <= result <= marks.size and every at, mark in marks { (at < result) == (mark.row < row) }

  last = marks.last() else return 0
  if last.row < row { marks.size } else { count_above(marks[..marks.size - 1], row) }
}
