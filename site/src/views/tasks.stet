// The list of tasks, to add to, rename, remove from and put in order.
import icons { Icon }
import unicode
import extra/sortable { Sortable }
import widgets/toasts
import ../rules/project { Task, max_tasks }
import ../state/panel_tabs
import ../state/workspace

pub view Tasks() {
  <NewTasks/>
  if workspace.project.size() == 0 { return }
  <Sortable
    class="task-list"
    label="Task list"
    items={workspace.project.tasks}
    id={task => task.id}
    name={task => task.label()}
    by_handle_only={true}
    on.move={workspace.change(it => it.move_task(value.id, value.before))}
  >
    view row(task) { <TaskRow task={task}/> }
  </Sortable>
  <p class="muted">"This is the “As listed” order. Moving a task changes none of its links."</p>
}

view NewTasks() {
  live is_full = workspace.project.size() == max_tasks

  fn submit() {
    names = panel_tabs.draft.lines()
      .map(line => Text(unicode.trim(line)))
      .filter(name => not name.is_empty())
    room = min(names.size, max_tasks - workspace.project.size())
    workspace.change(it => {
      for name in names[..room] { _ = it.add_task(name) }
    })

    // Those that didn't fit stay in the field.
    panel_tabs.set_draft(names[room..].join("\n"))
    Window.focus("new-tasks")
  }

  <form on.submit={submit()}>
    <textarea
      id="new-tasks"
      rows="1"
      aria-label="New tasks"
      placeholder="Type a task, or paste a list"
      value={panel_tabs.draft}
      on.input={panel_tabs.set_draft(value)}
      on.keydown.enter.prevent={submit()}
    ></textarea>
    <button disabled={@is_full or panel_tabs.draft.is_blank()}>"Add"</button>
    if @is_full {
      <p role="status">"The grid is full. It has room for {max_tasks} tasks."</p>
    }
  </form>
}

view TaskRow(task: Task) {
  number = (workspace.project.index_of(task.id) else return) + 1

  <div class="task">
    <small>{number}</small>
    <input
      class="quiet"
      id="task-{task.id}"
      aria-label="Name of task {number}"
      placeholder="Unnamed task"
      value={task.name}
      on.input={workspace.change(it => it.rename_task(task.id, value), field: :name(task.id))}
    />
    <button class="ghost icon small" aria-label="Remove {task.label()}" on.click={remove(task)}>
      <Icon name={icons.trash}/>
    </button>
  </div>
}

fn remove(take task: Task) {
  workspace.change(it => it.remove_task(task.id))
  toasts.show("Removed {task.label()} and its links. Undo brings them back.")
}
