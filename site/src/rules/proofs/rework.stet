// Why one pass over the marks finds all the work that builds on an assumption.
part of rework

// Whether one of the first `done` marks leads into this row from the assumption's task.
spec fn is_reached(all_marks: [Mark], assumption: Mark, done: Size, row: Size) -> Bool {
  row == assumption.row or any at in 0..min(done, all_marks.size) {
    mark = all_marks[at]
    mark.row == row and mark.column < row and follows(all_marks, mark.column, assumption.row)
  }
}

// Whether `ids` are just the tasks that the first `done` marks lead to.
spec fn has_found(all_marks: [Mark], assumption: Mark, ids: [Int], done: Size) -> Bool {
  (every id in ids {
    any mark in all_marks { mark.cell.task == id }
  })
    and every mark in all_marks {
      ids.has(mark.cell.task) == is_reached(all_marks, assumption, done, mark.row)
    }
}

proof fn one_more_mark(all_marks: [Mark], assumption: Mark, ids: [Int], at: Size) {
  require are_row_by_row(all_marks) and have_one_place_each(all_marks)
  require all_marks.has(assumption) and at < all_marks.size
  require has_found(all_marks, assumption, ids, at)

  spec mark = all_marks[at]
  spec is_new = mark.column < mark.row and ids.has(mark.cell.source)
  claim if is_new {
    has_found(all_marks, assumption, ids + [mark.cell.task], Size(at + 1))
  }

  claim if not is_new or ids.has(mark.cell.task) {
    has_found(all_marks, assumption, ids, Size(at + 1))
  }

  // A forward mark's source is in an earlier row, whose marks are all done, so it's been found if
  // it ever will be.
  prove if mark.column < mark.row {
    ids.has(mark.cell.source) == follows(all_marks, mark.column, assumption.row)
  }
}

// When the pass ends, the source has been found, and each task is known to be at risk or not.
proof fn pass_is_over(all_marks: [Mark], assumption: Mark, ids: [Int], done: Size) {
  require are_row_by_row(all_marks) and have_one_place_each(all_marks) and all_marks.has(assumption)
  require assumption.row < assumption.column
    and follows(all_marks, assumption.column, assumption.row)
  require done <= all_marks.size and has_found(all_marks, assumption, ids, done)
  require every mark in all_marks[..done] { mark.row <= assumption.column }
  require done == all_marks.size or all_marks[done].row > assumption.column
  claim every mark in all_marks {
    ids.has(mark.cell.task)
      == (mark.row <= assumption.column and follows(all_marks, mark.row, assumption.row))
  }

  claim ids.has(assumption.cell.source)
}
