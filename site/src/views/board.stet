// The square part of the grid: its boxes, its diagonal and its marks.
import ../rules/marks { Mark }
import ../rules/outline { loop_at, loops_of }
import ../state/workspace

pub view Board() {
  <div class="board">
    if workspace.is_untangled { <Boxes/> }
    <Diagonal/>
    // Marks are drawn in the order of their ids, since an element that changes its turn can't
    // slide.
    for mark in workspace.shown_marks.sorted_by(it => (it.cell.task, it.cell.source)) {
      <Dot mark={mark}/>
    }
  </div>
}

view Boxes() {
  for it in loops_of(workspace.plan) key it.number {
    <div
      class="box"
      data-hue={it.hue()}
      style.--row={it.group.start}
      style.--column={it.group.start}
      style.--span={it.group.end - it.group.start}
    >
      <span>"Loop {it.letter()}"</span>
    </div>
  }
}

view Diagonal() {
  for index, task in workspace.project.tasks {
    place = workspace.shown_order.find(index) else continue
    own_loop = loop_at(workspace.plan, workspace.plan.order.find(index) else continue)
    <div
      class="cell diagonal"
      data-hue={own_loop?.hue()}
      style.--row={place}
      style.--column={place}
    >
      {index + 1}
    </div>
  }
}

view Dot(mark: Mark) {
  <div class="cell link" style.--row={mark.row} style.--column={mark.column}>
    <i
      class="dot {mark.link.strength.name}"
      class.backward={mark.is_backward()}
      data-answer={mark.link.answer.name}
    ></i>
  </div>
}
