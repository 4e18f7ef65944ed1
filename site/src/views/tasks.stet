// The list of tasks, to add to, rename, remove from and put in order.
import icons { Icon }
import unicode
import extra/sortable { Sortable }
import widgets/toasts
import ../rules/names { label_of, mention_of, unnamed }
import ../rules/project { Days, Project, Task, max_days, max_tasks }
import ../state/fleeting { fleeting }
import ../state/panel_tabs
import ../state/workspace

pub view Tasks() {
  // The id of the task whose days were typed last, if they weren't valid. After an edit, that id
  // may be another task's.
  live refused = fleeting<Int, Project>(workspace.project)

  <NewTasks/>
  if workspace.project.size() == 0 { return }
  <p class="days-heading muted" aria-hidden="true">"Working days"</p>
  <Sortable
    class="task-list"
    label="Task list"
    items={workspace.project.tasks}
    id={task => task.id}
    name={task => label_of(task)}
    by_handle_only={true}
    on.move={workspace.change(it => it.move_task(value.id, value.before))}
  >
    view row(task) {
      <TaskRow
        task={task}
        are_days_refused={@refused.value == task.id}
        on.type_days={@refused.set(if is_valid(value) { none } else { task.id })}
      />
    }
  </Sortable>
  <p class="muted">"This is the “As listed” order. Moving a task changes none of its links."</p>
}

view NewTasks() {
  live is_full = workspace.project.size() == max_tasks

  fn submit() {
    names = panel_tabs.draft.lines()
      .map(line => Text(unicode.trim(line)))
      .filter(name => not name.is_empty())
    room = min(names.size, max_tasks - workspace.project.size())
    workspace.change(it => {
      for name in names[..room] { _ = it.add_task(name) }
    })

    // Those that didn't fit stay in the field.
    panel_tabs.set_draft(names[room..].join("\n"))
    Window.focus("new-tasks")
  }

  <form on.submit={submit()}>
    <textarea
      id="new-tasks"
      rows="1"
      aria-label="New tasks"
      placeholder="Type a task, or paste a list"
      value={panel_tabs.draft}
      on.input={panel_tabs.set_draft(value)}
      on.keydown.enter.prevent={submit()}
    ></textarea>
    <button disabled={@is_full or panel_tabs.draft.is_blank()}>"Add"</button>
    if @is_full {
      <p role="status">"The grid is full. It has room for {max_tasks} tasks."</p>
    }
  </form>
}

view TaskRow(task: Task, are_days_refused: Bool, on.type_days: Text) {
  number = (workspace.project.index_of(task.id) else return) + 1

  <div class="task">
    <small>{number}</small>
    <input
      class="quiet"
      id="task-{task.id}"
      aria-label="Name of task {number}"
      placeholder={unnamed}
      value={task.name}
      on.input={workspace.change(it => it.rename_task(task.id, value), field: :name(task.id))}
    />
    <DaysField task={task} number={number} on.type={on.type_days(value)}/>
    <button class="ghost icon small" aria-label="Remove {label_of(task)}" on.click={remove(task)}>
      <Icon name={icons.trash}/>
    </button>
    if are_days_refused {
      <p role="alert">"Days must be a whole number from 1 to {max_days}."</p>
    }
  </div>
}

// Days are stored at Enter or on leaving, since “1000” would otherwise leave 100 behind.
view DaysField(task: Task, number: Int, on.type: Text) {
  var typed: Text? = none

  fn store() {
    text = @typed.take() else return
    if is_valid(text) { workspace.set_days(task.id, parse_days(text)) }
  }

  <input
    class="days"
    inputmode="numeric"
    autocomplete="off"
    aria-label="Days of task {number}"
    aria-invalid={@typed is some(text) and not is_valid(text)}
    placeholder="Days"
    value={@typed else task.days.map(days => "{days}") else ""}
    on.input={
      @typed = value
      on.type(value)
    }
    on.change={store()}
    on.blur={store()}
  />
}

fn is_valid(days: Str) -> Bool {
  unicode.trim(days).is_empty() or parse_days(days) is not none
}

fn parse_days(text: Str) -> Days? { Days.of(try unicode.trim(text).bytes.parse_digits(10)) }

fn remove(take task: Task) {
  workspace.change(it => it.remove_task(task.id))
  toasts.show("Removed {mention_of(task)} and its links. Undo brings them back.")
}
