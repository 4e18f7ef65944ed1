// What a project lead writes down: the tasks, and who needs whose results.
import json { Json }
import unicode
import ./calendar { ProjectDate }

// A larger grid can't be read on a screen.
pub const max_tasks = 80

pub table Strength | label: Str {
  weak             | "Weak"
  medium           | "Medium"
  strong           | "Strong"
}

// What the client has said about replacing a link with an assumption.
pub type Answer = open | agreed | refused

// `wording` is what would be assumed in place of the real result.
pub data Link { strength: Strength, answer: Answer = :open, wording: Text = "" }

pub fn Link.has_notes(self) -> Bool { @answer != :open or not unicode.trim(@wording).is_empty() }

// A place in the grid, where `task` needs the results of `source`. Both are ids, so a cell means
// the same whatever order the tasks are in.
pub data Cell { task: Int, source: Int }

pub const max_days = 999

// How many working days a task takes.
pub type Days = Int where 1 <= it <= max_days

// `name` is as it was typed. What to call the task is up to names.stet.
pub data Task { key id: Int, name: Text, days: Days? = none, booking: ProjectDate? = none }

// `last_order` has the tasks' ids in the working order from just before the last edit, which is
// where the plan starts from. It's none in a project that hasn't been edited since it was made.
pub type Project {
  pub title: Text,
  pub readonly tasks: List<Task>,
  pub readonly links: Map<Cell, Link>,
  pub readonly start_date: ProjectDate? = none,
  last_order: List<Int>? = none,
} where tasks.size <= max_tasks
  // No two tasks have the same id.
  claim every later in 0..@tasks.size {
    every earlier in 0..later { @tasks[earlier].id != @tasks[later].id }
  }
  // Each link joins two different tasks of this project.
  // allow(slow-guard): the inner loop is over the tasks, whose number is limited.
  claim every cell, _ in @links { is_in_grid(@tasks, cell) }

pub Project is Json

fn is_in_grid(tasks: [Task], cell: Cell) -> Bool {
  cell.task != cell.source
    and tasks.any(task => task.id == cell.task)
    and tasks.any(task => task.id == cell.source)
}

pub fn Project.new(title: Str = "") -> Project { Project { title, tasks: [], links: Map() } }

pub fn Project.label(self) -> Text {
  title = unicode.trim(@title)
  if title.is_empty() { "Untitled project" } else { title }
}

pub fn Project.size(self) -> Size { @tasks.size }

pub fn Project.index_of(self, id: Int) -> Size? { @tasks.find_where(task => task.id == id) }

pub fn Project.task(self, id: Int) -> Task? {
  claim every task in @tasks {
    if task.id == id { result == task }
  }

  @tasks.first_where(task => task.id == id)
}

// The cell for two tasks, given their indexes in the list.
pub fn Project.cell(self, task: Size, source: Size) -> Cell {
  Cell { task: @tasks[task].id, source: @tasks[source].id }
}

// Each task's place in the last order. It's none unless that has each task once, as a file that
// was changed by hand may not.
pub fn Project.last_places(self) -> List<Size>? {
  claim never panics
  claim if result is some(places) {
    places.size == @tasks.size
      and every index, task in @tasks { @last_order?.get(places[index]) == task.id }
  }

  ids = try @last_order
  places: List<Size> = @tasks.filter_map(task => ids.find(task.id))
  if places.size == @tasks.size == ids.size { places } else { none }
}

// Makes an edit, and remembers `order`, which has the tasks' indexes in working order before it. If
// the edit changes nothing, then neither does this.
pub fn Project.change(edit self, order: [Size], make_change: pure fn(edit Project)) {
  earlier = replace(edit @last_order, order.map(task => @tasks[task].id))
  unedited = copy self
  make_change(edit self)
  if self == unedited { @last_order = earlier }
}

// Whether the two differ in nothing but their last order.
pub fn Project.has_contents_of(self, other: Project) -> Bool {
  @title == other.title
    and @tasks == other.tasks
    and @links == other.links
    and @start_date == other.start_date
}

// A project's *timing* is its days, its bookings and its start date. Its plan is worked out from
// the rest alone.
pub fn Project.without_timing(self) -> Project {
  claim never panics

  tasks = @tasks.map(task => Task { ..task, days: none, booking: none })
  Project { ..self, tasks, start_date: none }
}

// Returns false if the project is full.
pub fn Project.add_task(edit self, name: Str) -> Bool {
  claim result == (old @tasks.size < max_tasks)
  claim if result {
    @tasks[..@tasks.size - 1] == old @tasks and @tasks.last()?.name == name
  }

  claim if not result { identical(self, old self) }
  claim @links == old @links

  // A new task may get the id of one that was removed, but none of its links.
  claim if result {
    every cell, _ in @links {
      cell.task != @tasks.last()?.id and cell.source != @tasks.last()?.id
    }
  }

  if @tasks.size == max_tasks { return false }
  var id = 1
  while @tasks.any(task => task.id == id) { id += 1 }
  @tasks.push(Task { id, name })
  if edit @last_order is some(ids) { ids.push(id) }
  true
}

pub fn Project.rename_task(edit self, id: Int, name: Str) {
  claim @tasks == (old @tasks).map(task => if task.id == id { Task { ..task, name } } else { task })
  claim @links == old @links

  index = @index_of(id) else return
  @tasks[index].name = name
}

pub fn Project.set_days(edit self, id: Int, days: Days?) {
  claim @tasks == (old @tasks).map(task => if task.id == id { Task { ..task, days } } else { task })
  claim identical(@without_timing(), (old self).without_timing()) and @start_date == old @start_date

  index = @index_of(id) else return
  @tasks[index].days = days
}

pub fn Project.set_booking(edit self, id: Int, booking: ProjectDate?) {
  claim @tasks
    == (old @tasks).map(task => if task.id == id { Task { ..task, booking } } else { task })
  claim identical(@without_timing(), (old self).without_timing()) and @start_date == old @start_date

  index = @index_of(id) else return
  @tasks[index].booking = booking
}

pub fn Project.set_start_date(edit self, date: ProjectDate?) {
  claim @start_date == date and @tasks == old @tasks
  claim identical(@without_timing(), (old self).without_timing())

  @start_date = date
}

// Moves a task to just before another in the list, or to the end if there's no other.
pub fn Project.move_task(edit self, id: Int, before: Int?) {
  claim is_permutation(@tasks, old @tasks) and @links == old @links
  claim if (old self).index_of(id) is not none and before != id {
    if before is none {
      @tasks.last()?.id == id
    } else {
      every at, task in @tasks {
        if task.id == before { at > 0 and @tasks[at - 1].id == id }
      }
    }
  }

  from = @index_of(id) else return
  target = if before is some(other) { @index_of(other) else return } else { @tasks.size }
  task = @tasks.remove(from)
  @tasks.insert(if target > from { target - 1 } else { target }, task)
}

pub fn Project.remove_task(edit self, id: Int) {
  claim @tasks == (old @tasks).filter(task => task.id != id)
  claim every cell: Cell {
    @links.get(cell)
      == if cell.task == id or cell.source == id { none } else { (old @links).get(cell) }
  }

  @links.retain((cell, _) => cell.task != id and cell.source != id)
  @tasks.retain(task => task.id != id)
  if edit @last_order is some(ids) { ids.retain(other => other != id) }
}

// Gives a cell this strength, or erases it if there's none. A link that stays keeps its wording and
// its answer.
pub fn Project.paint(edit self, cell: Cell, strength: Strength?) {
  claim if is_in_grid(@tasks, cell) { @links.get(cell)?.strength == strength }
  claim if @links.get(cell) is some(link) {
    match (old @links).get(cell) {
      some(before) => link.answer == before.answer and link.wording == before.wording
      none => link.answer == :open and link.wording == ""
    }
  }

  claim differ_only_at(self, old self, cell)

  if not is_in_grid(@tasks, cell) { return }
  match strength {
    some(chosen) => @links.get_or_insert(cell, Link { strength: chosen }).strength = chosen
    none => _ = @links.swap_remove(cell)
  }
}

pub fn Project.set_answer(edit self, cell: Cell, answer: Answer) {
  claim @links.get(cell) == (old @links).get(cell).map(link => Link { ..link, answer })
  claim differ_only_at(self, old self, cell)

  if edit @links.get(cell) is some(link) { link.answer = answer }
}

pub fn Project.set_wording(edit self, cell: Cell, wording: Str) {
  claim @links.get(cell) == (old @links).get(cell).map(link => Link { ..link, wording })
  claim differ_only_at(self, old self, cell)

  if edit @links.get(cell) is some(link) { link.wording = wording }
}

// Whether the title and the tasks are the same, and each other link with its answer and wording.
spec fn differ_only_at(after: Project, before: Project, cell: Cell) -> Bool {
  after.title == before.title and after.tasks == before.tasks and every other: Cell {
    other == cell or after.links.get(other) == before.links.get(other)
  }
}
