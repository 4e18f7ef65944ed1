import ./helpers { sketch, tangle }
import ./plan { untangle }
import ./project { Cell }

test "only the work that follows from an assumption, before it's checked, is at risk" {
  // A assumes D, and C assumes E. B follows from A, but C doesn't, and E comes after D.
  plan = untangle(sketch(["...w.", "s....", "....w", "sss..", "...s."]))
  expect plan.order == [0, 1, 2, 3, 4]
  expect plan.assumptions.map(mark => rework(plan, mark)) == [
    Rework { at_risk: [1, 2, 4], circle: [1, 4] },
    Rework { at_risk: [3, 4, 5], circle: [3, 4, 5] },
  ]
}

test "no assumption is needless, since each closes a circle of links that are kept" {
  project = tangle(each(7, 12, 25), each(10, 25), u16(each(0..4)))
  plan = untangle(project)
  for mark in plan.assumptions {
    circle = rework(plan, mark).circle
    expect circle.first() == mark.cell.task and circle.last() == mark.cell.source
    for i in 1..circle.size {
      cell = Cell { task: circle[i], source: circle[i - 1] }
      expect plan.marks.any(kept => kept.cell == cell and not kept.is_backward())
    }
  }
}

test "the circle that's traced is a shortest one, and no task is to be revisited twice" (
  seed: u16,
) {
  plan = untangle(tangle(5 + seed % 10, 25, seed))
  forward = plan.marks.filter(mark => mark.row > mark.column).map(mark => mark.cell)
  for mark in plan.assumptions {
    // Spreads out from the task a link at a time, until it meets the source.
    var front: List<Int> = [mark.cell.task], length = 1
    while not front.has(mark.cell.source) {
      front = Set.of(forward.filter(cell => front.has(cell.source)).map(cell => cell.task)).keys()
      expect not front.is_empty()
      length += 1
    }

    found = rework(plan, mark)
    expect found.circle.size == length
    expect Set.of(found.at_risk).size == found.at_risk.size
  }
}
