// How the client's answers decide the plan.
import ./plan { untangle }
import ./project { Answer, Cell, Strength }

// The tasks are T1, T2 and so on, and each one's number is its id.
fn numbered(size: Size) -> Project {
  var project = Project("Numbered")
  for number in 1..=size { _ = project.add_task("T{number}") }
  project
}

fn need(task: Int, source: Int) -> Cell { Cell { task, source } }

// Each of T2 to T13 needs the task before it, and T1 needs T13 weakly.
fn ring(strength: Strength) -> Project {
  var project = numbered(13)
  for task in 2..=13 { project.paint(need(task, task - 1), strength) }
  project.paint(need(1, 13), :weak)
  project
}

fn listed(project: Project) -> List<(Int, Int, Answer)> {
  untangle(project).assumptions.map(mark => (mark.cell.task, mark.cell.source, mark.link.answer))
}

fn row_ids(project: Project) -> List<Int> {
  untangle(project).order.map(task => project.tasks[task].id)
}

fn agree_to_all(edit project: Project) {
  for mark in untangle(project).assumptions { project.set_answer(mark.cell, :agreed) }
}

test "agreed links stay when one is repainted, and a new circle adds only its own assumption" {
  var project = ring(:medium)
  project.paint(need(3, 10), :weak)
  expect listed(project) == [(1, 13, :open), (3, 10, :open)]

  agree_to_all(edit project)
  project.paint(need(3, 10), :strong)
  expect listed(project) == [(1, 13, :agreed), (3, 10, :agreed)]
  expect row_ids(project) == [1, 2, 3, 4, 5, 6, 7, 8, 9, 10, 11, 12, 13]

  project.paint(need(11, 12), :weak)
  expect listed(project) == [(1, 13, :agreed), (3, 10, :agreed), (11, 12, :open)]
  expect row_ids(project) == [1, 2, 3, 4, 5, 6, 7, 8, 9, 10, 11, 12, 13]
}

test "an agreed link stays when another link is erased, until it's unticked" {
  var project = ring(:strong)
  project.paint(need(9, 8), :medium)
  project.paint(need(8, 11), :strong)
  expect listed(project) == [(9, 8, :open)]

  agree_to_all(edit project)
  project.paint(need(8, 11), none)
  expect listed(project) == [(9, 8, :agreed)]
  expect row_ids(project) == [9, 10, 11, 12, 13, 1, 2, 3, 4, 5, 6, 7, 8]

  project.set_answer(need(9, 8), :open)
  expect listed(project) == [(1, 13, :open)]
  expect row_ids(project) == [1, 2, 3, 4, 5, 6, 7, 8, 9, 10, 11, 12, 13]
}

test "eleven agreed links stay, where one weak link would do instead" {
  var project = numbered(12)
  project.paint(need(1, 2), :weak)
  for other in 1..=12 { project.paint(need(2, other), :medium) }
  for task in 3..=12 { project.paint(need(task, 1), :strong) }
  project.set_answer(need(1, 2), :refused)
  agree_to_all(edit project)

  project.set_answer(need(1, 2), :open)
  sources = [1, 3, 4, 5, 6, 7, 8, 9, 10, 11, 12]
  expect listed(project) == sources.map(source => (2, source, Answer.agreed))
  expect row_ids(project) == [2, 1, 3, 4, 5, 6, 7, 8, 9, 10, 11, 12]
}
