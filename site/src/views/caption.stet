// The line under the grid, which says in words what the cell under the cursor means.
import ../rules/names { mention_of }
import ../rules/outline { loop_at }
import ../rules/project { Cell }
import ../state/cursor
import ../state/grid
import ../state/workspace

pub view Caption() {
  <div class="caption">
    <p role="status">
      match cursor.cell {
        none if workspace.project.size() == 0 => ""
        none => "Click or drag in a task's row, under each task whose results it needs."
        some(cell) if cell.task == cell.source => <AboutTask id={cell.task}/>
        some(cell) => <AboutLink cell={cell}/>
      }
    </p>
    <ul class="legend" aria-label="Legend">
      <li><i class="dot medium"></i>"Flows forward"</li>
      <li><i class="dot medium backward"></i>"Points backward"</li>
      <li><i class="dot medium backward" data-answer="agreed"></i>"Agreed"</li>
    </ul>
  </div>
}

view AboutTask(id: Int) {
  index = workspace.project.index_of(id) else return
  place = workspace.plan.order.find(index) else return
  needed = workspace.project.links.count((cell, _) => cell.task == id)
  fed = workspace.project.links.count((cell, _) => cell.source == id)

  <Mention id={id}/>
  " needs {needed.with_noun("task", "tasks")}, and feeds {fed}."
  if loop_at(workspace.plan, place) is some(own) { " It's in loop {own.letter()}." }
}

view AboutLink(cell: Cell) {
  mark = grid.shown_marks.first_where(it => it.cell == cell)

  <Mention id={cell.task}/>
  if mark is none { " has no link to " } else { " needs " }
  <Mention id={cell.source}/>
  "."
  if mark is some(found) {
    direction = if found.is_backward() { "points backward" } else { "flows forward" }
    " This {found.link.strength.name} link {direction}."
    if found.link.answer == :refused { " Its ring means that it can't be assumed." }
  }
}

view Mention(id: Int) {
  task = workspace.project.task(id) else return

  <b>{mention_of(task)}</b>
}
