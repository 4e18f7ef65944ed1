// The open project, what follows from it, and the edits that the page makes to it.
import ../rules/calendar { ProjectDate }
import ../rules/history { Field }
import ../rules/names { names_of }
import ../rules/plan { untangle }
import ../rules/project { Answer, Cell, Days, Project }
import ../rules/schedule { schedule_of }
import ./saved

pub live project = saved.project
pub live plan = untangle(@project)
pub live schedule = schedule_of(@project, @plan)
pub live names = names_of(@project)

// Makes an edit whose plan starts from the order that the project has now.
pub fn change(make_change: pure fn(edit Project), field: Field? = none) {
  (shown, order) = (@project, @plan.order)

  // Another tab may have saved since this one worked out its plan.
  saved.change(
    it => it.change(if it == shown { order } else { untangle(it).order }, make_change),
    field: field,
  )
}

pub fn open(project: Project) {
  change(it => it = copy project)
  saved.note_replacement()
}

pub fn set_answer(cell: Cell, answer: Answer) { change(it => it.set_answer(cell, answer)) }

pub fn set_wording(cell: Cell, wording: Str) {
  change(it => it.set_wording(cell, wording), field: :wording(cell))
}

// These three leave the last order as it is, since a search from a newer one might move rows.
pub fn set_days(id: Int, days: Days?) { saved.change(it => it.set_days(id, days)) }

pub fn set_booking(id: Int, date: ProjectDate?) { saved.change(it => it.set_booking(id, date)) }

pub fn set_start_date(date: ProjectDate?) {
  saved.change(it => it.set_start_date(date), field: :start_date)
}
