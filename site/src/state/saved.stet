// Keeps the open project in the browser, and each change to it in the history.
import storage
import ../rules/examples { Example }
import ../rules/history { Direction, Field, History }
import ../rules/project { Project }

live slot = storage.slot("project", Example.library.project(), on.outside_change: hear_other_tab())
var history = History()

pub live project = @slot.value
pub live is_unreadable = @slot.is_unreadable
pub live can_undo = @history.can_undo(@project)
pub live can_redo = @history.can_redo(@project)

// Counts the times that a whole project has been put in place of the open one. That can't be told
// from the project, since the new one may be just the same.
pub var replacements = 0

pub fn note_replacement() { @replacements += 1 }

// Changes the newest project that any tab has saved. If the change was typed, `field` says where.
pub fn change(make_change: pure fn(edit Project), field: Field? = none) {
  before = @slot.change(it => {
    original = copy it
    make_change(edit it)
    original
  })

  if before != @project { @history.record(before, field) }
}

pub fn end_visit() { @history.end_visit(@project) }

// Undoes a step, or redoes one.
pub fn step(direction: Direction) {
  if @history.step(direction, @project) is some(restored) { @slot.set(restored) }
  note_replacement()
}

// Undo would erase the other tab's work, so the history starts again.
fn hear_other_tab() {
  @history = History()
  note_replacement()
}
