// The grid, with its labels. Everything on it is placed by a CSS variable and keyed by the ids of
// its tasks, so that it slides to its new place when the order changes.
import ../rules/outline { stages_of }
import ../state/cursor
import ../state/workspace
import ./board { Board }

pub view Matrix() {
  <div class="sheet">
    <div class="matrix" style.--count={workspace.project.size()}>
      <div class="corner">
        <span>"…needs results from →"</span>
        <span>"This task… ↓"</span>
      </div>
      <div class="column-names" aria-hidden="true">
        for index, task in workspace.project.tasks {
          <div
            class="column-name"
            class.current={cursor.cell?.source == task.id}
            style.--place={workspace.shown_order.find(index)}
          >
            <span>{task.label()}</span>
          </div>
        }
      </div>
      <div class="row-names">
        for index, task in workspace.project.tasks {
          <div
            class="row-name"
            class.current={cursor.cell?.task == task.id}
            style.--place={workspace.shown_order.find(index)}
          >
            <span>{task.label()}</span>
            <small>{index + 1}</small>
          </div>
        }
      </div>
      <div class="board-frame"><Board/></div>
      <div class="stages" aria-hidden="true">
        if workspace.is_untangled {
          for stage in stages_of(workspace.plan) {
            <div class="stage" style.--place={stage.start} style.--span={stage.end - stage.start}>
              "Stage {stage.number}"
            </div>
          }
        }
      </div>
    </div>
  </div>
}
