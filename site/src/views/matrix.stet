// The grid, with its labels. Everything on it is placed by a CSS variable and keyed by the ids of
// its tasks, so that it slides to its new place when the order changes.
import icons { Icon }
import ../rules/names { label_of }
import ../rules/outline { stages_of }
import ../state/aim
import ../state/cursor
import ../state/grid
import ../state/panel_tabs
import ../state/workspace
import ./board { Board }

pub view Matrix() {
  <div class="sheet" on.scroll={aim.note_scroll()}>
    if workspace.project.size() == 0 {
      <NoTasks/>
    } else {
      <div class="matrix" style.--count={workspace.project.size()}>
        <div class="corner">
          <span>"Each task below needs"</span>
          <span>"results from these →"</span>
        </div>
        <ColumnNames/>
        <RowNames/>
        <div class="board-frame"><Board/></div>
        <Stages/>
        <button class="ghost small add" on.click={panel_tabs.start_adding()}>
          <Icon name={icons.plus}/>"Add tasks"
        </button>
      </div>
    }
  </div>
}

view NoTasks() {
  <div class="no-tasks">
    <h2>"Start with the tasks"</h2>
    <p>"Each one gets a row and a column. Then paint who needs whose results."</p>
    <button class="primary" on.click={panel_tabs.start_adding()}>"Add tasks"</button>
  </div>
}

view ColumnNames() {
  <div class="column-names" aria-hidden="true">
    for index, task in workspace.project.tasks {
      <div
        class="column-name"
        class.current={cursor.cell?.source == task.id}
        style.--place={grid.shown_order.find(Size(index))}
      >
        <span>{label_of(task)}</span>
      </div>
    }
  </div>
}

// The Tab key skips these, since the list of tasks has a field for each name.
view RowNames() {
  <div class="row-names">
    for index, task in workspace.project.tasks {
      <button
        class="plain row-name"
        class.current={cursor.cell?.task == task.id}
        style.--place={grid.shown_order.find(Size(index))}
        tabindex="-1"
        aria-label="Rename {label_of(task)}"
        on.click={panel_tabs.start_renaming(task.id)}
      >
        <span>{label_of(task)}</span>
        <small>{index + 1}</small>
      </button>
    }
  </div>
}

view Stages() {
  <div class="stages" aria-hidden="true">
    for stage in stages_of(workspace.plan) if grid.is_untangled {
      <div class="stage" style.--place={stage.start} style.--span={stage.end - stage.start}>
        "Stage {stage.number}"
      </div>
    }
  </div>
}
