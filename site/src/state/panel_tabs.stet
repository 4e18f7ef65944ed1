// Which of the panel's tabs is open.
pub table Tab | label: Str {
  assumptions | "Assumptions"
  work_order  | "Work order"
  schedule    | "Schedule"
  tasks       | "Tasks"
}

pub var current = Tab.assumptions

// Tasks that have been typed but not added. They're kept here, so they outlast a change of tab.
pub var draft = ""

pub fn open(tab: Tab) { @current = tab }

pub fn set_draft(text: Str) { @draft = text }

pub fn start_adding() {
  @current = :tasks
  Window.focus("new-tasks")
}

pub fn start_renaming(id: Int) {
  @current = :tasks
  Window.focus("task-{id}")
}
