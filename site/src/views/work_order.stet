// The staged work order.
import ../rules/brief { work_order_note }
import ../rules/outline { Loop, assumed_at, checked_at, loop_at, named_at, stages_of }
import ../rules/project { Cell }
import ../state/cursor
import ../state/workspace

pub view WorkOrder() {
  if workspace.project.size() == 0 {
    <p class="empty">"Add some tasks, and their order will appear here."</p>
    return
  }
  <p class="muted">{work_order_note(workspace.schedule is not none)}</p>
  <ol class="work-order">
    for stage in stages_of(workspace.plan) {
      <li class="work-stage">
        <h3>"Stage {stage.number}"</h3>
        <ul>
          for group in stage.groups {
            if loop_at(workspace.plan, group.start) is some(own) {
              <LoopSteps own={own}/>
            } else {
              <Step place={group.start}/>
            }
          }
        </ul>
      </li>
    }
  </ol>
}

view LoopSteps(own: Loop) {
  <li class="loop" data-hue={own.hue()}>
    <span class="loop-tag">"Loop {own.letter()}"</span>
    <ol>
      for place in own.group.start..own.group.end { <Step place={place}/> }
    </ol>
  </li>
}

view Step(place: Size) {
  task = named_at(workspace.names, workspace.plan, place) else return
  assumed = assumed_at(workspace.names, workspace.plan, place)
  checked = checked_at(workspace.names, workspace.plan, place)
  own_cell = Cell { task: task.id, source: task.id }

  <li
    class="step"
    on.pointerenter={cursor.preview(own_cell)}
    on.pointerleave={cursor.leave(own_cell)}
  >
    {task.name}
    if not assumed.is_empty() { " " <small>"assumes {assumed.join(", ")}"</small> }
    if not checked.is_empty() {
      " " <small class="check">"then check what {checked.join(", ")} assumed"</small>
    }
  </li>
}
