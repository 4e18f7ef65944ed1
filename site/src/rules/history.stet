// The steps that Undo and Redo go through. In each method, `now` is the project as it stands.
import extra/undo
import ./project { Cell, Project }

const max_steps = 200

// Somewhere that text is typed.
pub type Field = title | name(Int) | wording(Cell) | start_date

pub type Direction = back | forward

// What's typed on one visit to a field is one step. It's added only once the visit is over, so one
// that leaves the project just as it was adds no step, and drops none that could be redone. Typing
// a letter and deleting it may not do that, since an edit also updates the project's last order.
data Visit { field: Field, before: Project }

pub type History { steps: undo.History<Project>, visit: Visit? = none }

pub fn History.new() -> History { History { steps: undo.History.new(max_steps: max_steps) } }

pub fn History.can_undo(self, now: Project) -> Bool { @steps.can_undo() or @has_typed(now) }

pub fn History.can_redo(self, now: Project) -> Bool { @steps.can_redo() and not @has_typed(now) }

fn History.has_typed(self, now: Project) -> Bool { @visit is some(it) and it.before != now }

// Notes a change that was made to `before`. If it was typed, `field` says where.
pub fn History.record(edit self, take before: Project, field: Field?) {
  if field is not none and field == @visit?.field { return }
  @end_visit(before)
  match field {
    some(entered) => @visit = Visit { field: entered, before }
    none => @steps.record(before)
  }
}

// Whatever is typed next is a step of its own, even in the same field.
pub fn History.end_visit(edit self, now: Project) {
  if @visit.take() is some(it) and it.before != now { @steps.record(it.before) }
}

// Takes a step, if there is one, and returns the project that it leads to.
pub fn History.step(edit self, direction: Direction, take now: Project) -> Project? {
  @end_visit(now)
  has_moved = match direction {
    :back => @steps.undo(edit now)
    :forward => @steps.redo(edit now)
  }

  if has_moved { now } else { none }
}
