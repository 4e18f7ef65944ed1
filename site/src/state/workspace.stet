// The open project, which is saved in the browser, and the plan that follows from it.
import storage
import extra/undo
import ../rules/calendar { ProjectDate }
import ../rules/examples { Example }
import ../rules/indexes { indexes }
import ../rules/marks { marks }
import ../rules/names { names_of }
import ../rules/plan { untangle }
import ../rules/project { Answer, Cell, Days, Project }
import ../rules/schedule { schedule_of }
import ../rules/spots { Spot }

const max_undo_steps = 200

// Somewhere that text is typed.
pub type Field = title | name(Int) | wording(Cell) | start_date

// What's typed on one visit to a field is one step. It joins the history only once that's over,
// since typing that comes to nothing mustn't add a step, or drop those that could be redone.
data Visit { field: Field, before: Project }

// Undo would erase another tab's work, so that clears the history.
live saved = storage.slot("project", Example.library.project(), on.outside_change: forget_history())
var history = undo.History<Project>.new(max_steps: max_undo_steps)
var visit: Visit? = none
live has_typed = @visit is some(it) and it.before != @project

// Counts the times that a whole project has been put in place of the open one.
pub var replacements = 0

pub live project = @saved.value
pub live plan = untangle(@project)
pub live schedule = schedule_of(@project, @plan)
pub live names = names_of(@project)
pub live is_unreadable = @saved.is_unreadable
pub live can_undo = @has_typed or @history.can_undo()
pub live can_redo = not @has_typed and @history.can_redo()

// Makes an edit whose plan starts from the order that the project has now.
pub fn change(make_change: pure fn(edit Project), field: Field? = none) {
  (shown, order) = (@project, @plan.order)

  // Another tab may have saved since this one worked out its plan.
  save(it => it.change(if it == shown { order } else { untangle(it).order }, make_change), field)
}

pub fn open(project: Project) {
  change(it => it = copy project)
  @replacements += 1
}

// These three leave the last order as it is, since a search from a newer one might move rows.
pub fn set_days(id: Int, days: Days?) { save(it => it.set_days(id, days), none) }

pub fn set_booking(id: Int, date: ProjectDate?) { save(it => it.set_booking(id, date), none) }

pub fn set_start_date(date: ProjectDate?) { save(it => it.set_start_date(date), :start_date) }

// Makes a change as one step to undo. Typing that goes on in the same `field` joins the last step.
fn save(make_change: pure fn(edit Project), field: Field?) {
  before = @saved.change(it => {
    original = copy it
    make_change(edit it)
    original
  })

  if before == @project or (field is not none and field == @visit?.field) { return }
  end_visit(before)
  match field {
    some(entered) => @visit = Visit { field: entered, before }
    none => @history.record(before)
  }
}

pub fn set_answer(cell: Cell, answer: Answer) { change(it => it.set_answer(cell, answer)) }

pub fn set_wording(cell: Cell, wording: Str) {
  change(it => it.set_wording(cell, wording), field: :wording(cell))
}

// Whatever is typed next is a step of its own, even in the same field.
pub fn end_step() { end_visit(@project) }

fn end_visit(after: Project) {
  if @visit.take() is some(it) and it.before != after { @history.record(it.before) }
}

fn forget_history() {
  @history.clear()
  @visit = none
  @replacements += 1
}

pub fn undo() {
  end_step()
  var restored = copy @project
  if @history.undo(edit restored) { @saved.set(restored) }
  @replacements += 1
}

pub fn redo() {
  end_step()
  var restored = copy @project
  if @history.redo(edit restored) { @saved.set(restored) }
  @replacements += 1
}
