// A slow schedule, written from the rules in README.md. It knows tasks by their ids, and takes
// nothing from the plan but the working order.
import time { Date }
import ./helpers { depends_on, row_ids }
import ./project { Cell, Project }

// Each of `waits` has a task, and one that it waits for. `booked` has each booked day that isn't
// before day 1.
pub data Model { order: List<Int>, days: Map<Int, Int>, waits: List<Cell>, booked: Map<Int, Int> }

pub fn model_of(project: Project) -> Model {
  order = row_ids(project)
  var waits = List<Cell>()
  for cell, _ in project.links {
    its_loop = order.filter(
      id => depends_on(project, id, cell.source) and depends_on(project, cell.source, id)
    )
    if not its_loop.has(cell.task) {
      for source in its_loop { waits.push(Cell { task: cell.task, source }) }
    } else if is_forward(order, cell) {
      waits.push(cell)
    }
  }

  days = Map.of(project.tasks, task => (task.id, Int(task.days else 1)))
  Model { order, days, waits, booked: booked_days(project) }
}

fn booked_days(project: Project) -> Map<Int, Int> {
  var booked = Map<Int, Int>()
  start = project.start_date else return booked
  for task in project.tasks {
    var date: Date = task.booking else continue
    while date.weekday() > 5 { date = date.plus_days(1) else panic("it's before 2101") }
    if date >= start {
      booked[task.id] = start.through(date).count(it => it.weekday() <= 5)
    }
  }

  booked
}

pub fn is_forward(order: [Int], cell: Cell) -> Bool {
  order[..order.find(cell.task) else panic("each task is in the order")].has(cell.source)
}

// Each task's first and last day. `held` gives some tasks a day before which they can't start.
pub fn Model.run(self, held: Map<Int, Int> = Map()) -> Map<Int, (Int, Int)> {
  var spans = Map<Int, (Int, Int)>(), day = 1
  while spans.size < @order.size {
    for id in @order {
      if spans.has(id) or day < (held.get(id) else 1) or day < (@booked.get(id) else 1) { continue }
      is_ready =
        @waits.all(it => it.task != id or (spans.get(it.source) is some(span) and span.1 < day))
      if is_ready { spans[id] = (day, day + @days[id] - 1) }
    }

    day += 1
  }

  spans
}

pub fn Model.finish(self, held: Map<Int, Int> = Map()) -> Int {
  @run(held: held).values().map(span => span.1).max() else panic("there are no tasks")
}

pub fn Model.finish_if_overrun(self, id: Int, extra: Int) -> Int {
  var slower = copy self
  slower.days[id] += extra
  slower.finish()
}
