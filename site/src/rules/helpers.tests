import json { Json }
import random
import ./calendar { ProjectDate, parse_date }
import ./names { label_of }
import ./plan { untangle }
import ./project { Answer, Cell, Days, Link, Project, Strength, Task }

// Builds a project from a picture of its grid, with `w`, `m` or `s` where a row needs a column.
// The tasks are called A, B, C and so on.
pub fn sketch(rows: [Str]) -> Project {
  var project = Project("Sketch")
  for row in 0..rows.size { _ = project.add_task("{Char(u8(65 + row))}") }
  for row, letters in rows {
    for column, letter in letters.bytes {
      project.paint(project.cell(row, column), Strength.all.first_where(it => it.name[0] == letter))
    }
  }

  project
}

// Each of A to M needs the task before it. A needs M and D needs I, and both of those are agreed.
pub fn agreed_chain() -> Project {
  var project = sketch(List.filled(13, Str("")))
  for task in 1..13 { project.paint(project.cell(task, task - 1), :medium) }
  for (task, source, strength) in [(0, 12, Strength.weak), (3, 8, Strength.medium)] {
    project.paint(project.cell(task, source), strength)
    project.set_answer(project.cell(task, source), :agreed)
  }

  project
}

// A grid with no links. The tasks are called Task 1, Task 2 and so on, after their ids.
pub fn blank(size: Size) -> Project {
  var project = Project("Grid")
  for number in 1..=size { _ = project.add_task("Task {number}") }
  project
}

// A project in which about `percent` of the cells have a link, a few of them answered.
pub fn tangle(size: Size, percent: Int, seed: u16) -> Project {
  var rng = random.new(seed), project = blank(size)
  for task in 0..size {
    for source in 0..size {
      if rng.below(100) >= percent { continue }
      cell = project.cell(task, source)
      project.paint(cell, Strength.all[rng.below(3)])
      if rng.below(5) == 0 { project.set_answer(cell, Answer.all[rng.below(3)]) }
    }
  }

  project
}

// Several tangles in one project, each of which may need the ones before it. The list is shuffled
// and has lost a task, so ids, indexes and places all differ.
pub fn many_loops(seed: u16) -> Project {
  var rng = random.new(seed), project = tangle(17, 45, seed)
  for cell in project.links.keys() {
    (own, other) = (cell.task / 4, cell.source / 4)
    if own < other or (own > other and rng.below(6) > 0) { project.paint(cell, none) }
  }

  for id in 1..=17 { project.move_task(id, 1 + rng.below(17)) }
  project.remove_task(1 + rng.below(17))
  project
}

// The project of the schedule's examples, with no days.
pub fn house() -> Project {
  var project = sketch([".ww..", "s....", "s....", "..s..", "....."])
  for index, name in ["Layout", "Structure", "Services", "Permit", "Survey"] {
    project.rename_task(index + 1, name)
  }

  project
}

pub fn timed_house() -> Project { with_days(house(), [3, 5, 2, 4, 2]) }

// It starts on Saturday 9 January 2027.
pub fn dated_house() -> Project {
  var project = timed_house()
  project.set_start_date(parse_date("2027-01-09"))
  project
}

// 80 tasks of 999 days, each needing the one before.
pub fn longest() -> Project {
  var project = with_days(blank(80), List.filled(80, 999))
  for task in 1..80 { project.paint(project.cell(task, task - 1), :strong) }
  project
}

// Gives the tasks these days, in the order listed. A 0 leaves a blank.
pub fn with_days(take project: Project, days: [Int]) -> Project {
  for index, count in days { project.set_days(project.tasks[index].id, Days.of(count)) }
  project
}

// A drawn project whose days are few, so that there are many ties. Some of them are blank.
pub fn timed_tangle(seed: u16) -> Project {
  var rng = random.new(seed)
  project = if seed % 2 == 0 { many_loops(seed) } else { tangle(3 + seed % 9, 22, seed) }
  with_days(project, [2] + List.filled_by(project.size() - 1, _ => rng.below(6)))
}

// One that starts on any day of the week. About half of its tasks are booked, from 10 days before
// the start to 29 after.
pub fn booked_tangle(seed: u16) -> Project {
  var rng = random.new(seed), project = timed_tangle(seed)
  start = parse_date("2027-12-{10 + rng.below(7)}") else panic("it's in range")
  project.set_start_date(start)
  for id in project.tasks.map(task => task.id) {
    date = start.plus_days(rng.below(40) - 10) else panic("it's in range")
    if rng.below(2) == 0 { project.set_booking(id, ProjectDate.of(date)) }
  }

  project
}

// A plain search by ids, which shares nothing with the closure.
pub fn depends_on(project: Project, task: Int, source: Int) -> Bool {
  var seen: List<Int> = [task], next = 0
  while next < seen.size {
    for cell, _ in project.links {
      if cell.task == seen[next] and not seen.has(cell.source) { seen.push(cell.source) }
    }

    next += 1
  }

  seen.has(source)
}

pub fn name_of(project: Project, id: Int) -> Text {
  label_of(project.task(id) else panic("no task has this id"))
}

pub fn row_ids(project: Project) -> List<Int> {
  untangle(project).order.map(task => project.tasks[task].id)
}

// Edits a project as the page does, so that it remembers its order.
pub fn make_edit(edit project: Project, make_change: pure fn(edit Project)) {
  order = untangle(project).order
  project.change(order, make_change)
}

// What the backward links among these tasks cost by README.md's rules, with what matters most
// first: how many are ruled out, the weight of the open ones, and how many are agreed.
pub fn plain_cost(project: Project, ids: [Int]) -> (Int, Int, Int) {
  var refused = 0, weight = 0, agreed = 0
  for cell, link in project.links {
    if (ids.find(cell.task) else continue) > (ids.find(cell.source) else continue) { continue }
    match link.answer {
      :refused => refused += 1
      :open => weight += [1, 3, 9][Int(link.strength)]
      :agreed => agreed += 1
    }
  }

  (refused, weight, agreed)
}

data OlderFile is Json { title: Text, tasks: List<Task>, links: Map<Cell, Link> }

// The project's file as the first version of the page wrote it, with no order.
pub fn older_file(project: Project) -> Text {
  json.encode(OlderFile { title: project.title, tasks: project.tasks, links: project.links })
}

pub fn afresh(project: Project) -> Project { json.decode<Project>(older_file(project)) }

// `before` and `after` are the working orders on either side of the edit that gave this project.
// Each loop has to keep its order or get a cheaper one, and cost no more than it would afresh.
pub fn expect_kept_or_cheaper(project: Project, before: [Int], after: [Int]) {
  fresh = row_ids(afresh(project))
  var done = 0
  while after.get(done) is some(first) {
    own = after.filter(id => depends_on(project, id, first) and depends_on(project, first, id))
    expect fresh[done..done + own.size].sorted() == own.sorted()
    expect plain_cost(project, own) <= plain_cost(project, fresh[done..done + own.size])
    kept = before.filter(id => own.has(id))
    expect own.size == 1 or own == kept or plain_cost(project, own) < plain_cost(project, kept)
    done += own.size
  }
}
