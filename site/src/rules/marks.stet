// Where each link lands in the grid, when its rows and columns are both put in some order. An
// order lists the tasks' indexes, and a task's *place* is its position in that list.
import ./project { Cell, Link, Project }

// The task at the place `row` needs the one at the place `column`.
pub data Mark { key cell: Cell, row: Size, column: Size, link: Link }

// A link points backward if the task comes before the one whose results it needs.
pub fn Mark.is_backward(self) -> Bool { @row < @column }

// Whether the order has each of the project's tasks exactly once.
pub spec fn is_order_of(project: Project, order: [Size]) -> Bool {
  order.size == project.size()
    and (every task in order { task < project.size() })
    and (every task in 0..project.size() {
      any listed in order { listed == task }
    })
    and (every later in 0..order.size {
      every earlier in 0..later { order[earlier] != order[later] }
    })
}

// Whether the mark's row and column are those of its own two tasks, and its link is the project's.
pub spec fn is_faithful(project: Project, order: [Size], mark: Mark) -> Bool {
  mark.row < order.size
    and mark.column < order.size
    and order[mark.row] < project.size()
    and order[mark.column] < project.size()
    and mark.cell.task == project.tasks[order[mark.row]].id
    and mark.cell.source == project.tasks[order[mark.column]].id
    and project.links.get(mark.cell) == mark.link
}

// Whether the marks come as a page is read, row by row and then from the left, with none twice.
pub spec fn are_row_by_row(all_marks: [Mark]) -> Bool {
  every at, later in all_marks {
    every earlier in all_marks[..at] { is_read_before(earlier, later.row, later.column) }
  }
}

spec fn is_read_before(mark: Mark, row: Int, column: Int) -> Bool {
  mark.row < row or (mark.row == row and mark.column < column)
}

// Whether each task has one place, both as a row and as a column, and no other task has it.
pub spec fn have_one_place_each(all_marks: [Mark]) -> Bool {
  every a in all_marks {
    every b in all_marks {
      (a.cell.task == b.cell.task) == (a.row == b.row)
        and (a.cell.task == b.cell.source) == (a.row == b.column)
    }
  }
}

// Whether the task at the place `later` is the one at `earlier`, or builds on that one's results by
// links that all point forward.
pub spec fn follows(all_marks: [Mark], later: Size, earlier: Size) -> Bool {
  decreases later

  later == earlier or any mark in all_marks {
    mark.row == later and mark.column < later and follows(all_marks, mark.column, earlier)
  }
}

// Reordering never changes which task depends on which: in any order, no link is made up or lost.
pub fn marks(project: Project, order: [Size]) -> List<Mark> {
  require every task in order { task < project.size() }
  claim every mark in result { is_faithful(project, order, mark) }
  claim if is_order_of(project, order) {
    every cell, _ in project.links {
      any mark in result { mark.cell == cell }
    }
  }

  claim are_row_by_row(result)

  var found = List<Mark>()
  for row in 0..order.size {
    invariant every above in 0..row { has_row(project, order, found, above, order.size) }

    for column in 0..order.size {
      invariant are_row_by_row(found) and every mark in found { is_read_before(mark, row, column) }

      cell = project.cell(order[row], order[column])
      if project.links.get(cell) is some(link) { found.push(Mark { cell, row, column, link }) }
    }
  }

  found
}

// Whether each link in the first `width` columns of this row has been found.
spec fn has_row(project: Project, order: [Size], found: [Mark], row: Size, width: Size) -> Bool {
  require row < order.size and width <= order.size and every task in order { task < project.size() }

  every column in 0..width {
    cell = Cell { task: project.tasks[order[row]].id, source: project.tasks[order[column]].id }
    if project.links.has(cell) {
      any mark in found { mark.cell == cell }
    }
  }
}
