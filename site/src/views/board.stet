// The square part of the grid: its boxes, its diagonal and its marks.
import ../rules/marks { Mark }
import ../rules/outline { loop_at, loops_of }
import ../rules/project { Cell }
import ../rules/spots { Spot }
import ../state/aim
import ../state/cursor
import ../state/grid
import ../state/painting
import ../state/workspace
import ./trace { Trace }

pub view Board() {
  <div
    class="board"
    role="application"
    aria-label="Dependency grid. The arrow keys move, and Space paints."
    tabindex="0"
    on.keydown={handle_key(event)}
    on.blur={cursor.point_at(none)}
    on.pointerleave={if not event.touch { cursor.point_at(none) }}
    on.pointerdown={aim.press(event)}
    on.pointermove={aim.move(event)}
    on.pointerup={aim.release(event)}
    on.pointercancel={painting.cancel_stroke()}
  >
    if grid.is_untangled { <Boxes/> }
    if cursor.spot is some(spot) { <Crosshair spot={spot}/> }
    <Trace/>
    <Diagonal/>
    // Marks are sorted by id, since an element that's moved in the document doesn't slide.
    for mark in grid.shown_marks.sorted_by(it => (it.cell.task, it.cell.source)) {
      <Dot mark={mark}/>
    }
    if painting.stroke is some(stroke) { <WetPaint cells={stroke.cells}/> }
  </div>
}

fn handle_key(event: KeyEvent) {
  if event.ctrl or event.meta or event.alt { return }
  match event.key {
    "ArrowUp" => cursor.step(-1, 0)
    "ArrowDown" => cursor.step(1, 0)
    "ArrowLeft" => cursor.step(0, -1)
    "ArrowRight" => cursor.step(0, 1)
    " " | "Enter" => if not event.repeat and cursor.resume() is some(cell) { painting.dab(cell) }
    else => return
  }

  event.prevent_default()
  Window.scroll_into_view("cursor")
}

view Crosshair(spot: Spot) {
  <div class="band across" style.--row={spot.row}></div>
  <div class="band down" style.--column={spot.column}></div>
  <div id="cursor" class="cell cursor" style.--row={spot.row} style.--column={spot.column}></div>
}

view WetPaint(cells: [Cell]) {
  for i, cell in cells key i {
    spot = grid.spot_of(cell) else continue
    if cell.task == cell.source { continue }
    <div class="cell wet" style.--row={spot.row} style.--column={spot.column}>
      if painting.brush is some(strength) { <i class="dot {strength.name}"></i> }
    </div>
  }
}

view Boxes() {
  for it in loops_of(workspace.plan) key it.number {
    <div
      class="box"
      class.topmost={it.group.start == 0}
      data-hue={it.hue()}
      style.--row={it.group.start}
      style.--column={it.group.start}
      style.--span={it.group.end - it.group.start}
    >
      <span>"Loop {it.letter()}"</span>
    </div>
  }
}

view Diagonal() {
  for index, task in workspace.project.tasks {
    place = grid.shown_order.find(index) else continue
    own_loop = loop_at(workspace.plan, workspace.plan.order.find(index) else continue)
    <div
      class="cell diagonal"
      data-hue={own_loop?.hue()}
      style.--row={place}
      style.--column={place}
    >
      {index + 1}
    </div>
  }
}

view Dot(mark: Mark) {
  <div class="cell link" style.--row={mark.row} style.--column={mark.column}>
    <i
      class="dot {mark.link.strength.name}"
      class.backward={mark.is_backward()}
      data-answer={mark.link.answer.name}
    ></i>
  </div>
}
