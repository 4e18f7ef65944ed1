// How the client's answers decide the plan.
import random
import ./helpers { afresh, blank, depends_on, make_edit, plain_cost, row_ids, tangle }
import ./plan { untangle }
import ./rework { rework }
import ./project { Answer, Cell, Strength }

fn need(task: Int, source: Int) -> Cell { Cell { task, source } }

// Each of tasks 2 to 13 needs the one before it, and task 1 needs task 13 weakly.
fn ring(strength: Strength) -> Project {
  var project = blank(13)
  for task in 2..=13 { project.paint(need(task, task - 1), strength) }
  project.paint(need(1, 13), :weak)
  project
}

fn listed(project: Project) -> List<(Int, Int, Answer)> {
  untangle(project).assumptions.map(mark => (mark.cell.task, mark.cell.source, mark.link.answer))
}

fn agree_to_all(edit project: Project) {
  for mark in untangle(project).assumptions { project.set_answer(mark.cell, :agreed) }
}

test "agreed links stay when one is repainted, and a new circle adds only its own assumption" {
  var project = ring(:medium)
  project.paint(need(3, 10), :weak)
  expect listed(project) == [(1, 13, :open), (3, 10, :open)]

  agree_to_all(edit project)
  project.paint(need(3, 10), :strong)
  expect listed(project) == [(1, 13, :agreed), (3, 10, :agreed)]
  expect row_ids(project) == [1, 2, 3, 4, 5, 6, 7, 8, 9, 10, 11, 12, 13]

  project.paint(need(11, 12), :weak)
  expect listed(project) == [(1, 13, :agreed), (3, 10, :agreed), (11, 12, :open)]
  expect row_ids(project) == [1, 2, 3, 4, 5, 6, 7, 8, 9, 10, 11, 12, 13]
}

test "an agreed link stays when another link is erased, until it's unticked" {
  var project = ring(:strong)
  project.paint(need(9, 8), :medium)
  project.paint(need(8, 11), :strong)
  expect listed(project) == [(9, 8, :open)]

  agree_to_all(edit project)
  project.paint(need(8, 11), none)
  expect listed(project) == [(9, 8, :agreed)]
  expect row_ids(project) == [9, 10, 11, 12, 13, 1, 2, 3, 4, 5, 6, 7, 8]

  project.set_answer(need(9, 8), :open)
  expect listed(project) == [(1, 13, :open)]
  expect row_ids(project) == [1, 2, 3, 4, 5, 6, 7, 8, 9, 10, 11, 12, 13]
}

test "eleven agreed links stay, where one weak link would do instead" {
  var project = blank(12)
  project.paint(need(1, 2), :weak)
  for other in 1..=12 { project.paint(need(2, other), :medium) }
  for task in 3..=12 { project.paint(need(task, 1), :strong) }
  project.set_answer(need(1, 2), :refused)
  agree_to_all(edit project)

  project.set_answer(need(1, 2), :open)
  sources = [1, 3, 4, 5, 6, 7, 8, 9, 10, 11, 12]
  expect listed(project) == sources.map(source => (2, source, Answer.agreed))
  expect row_ids(project) == [2, 1, 3, 4, 5, 6, 7, 8, 9, 10, 11, 12]
}

test "the fullest grid keeps its 3,160 agreed links, though each is stronger than its opposite" {
  set_time_limit(120s)
  var project = blank(80)
  for task in 1..=80 {
    for source in task + 1..=80 {
      project.paint(need(source, task), :weak)
      project.paint(need(task, source), :strong)
      project.set_answer(need(task, source), :agreed)
    }
  }

  expect listed(project).map(it => it.2) == List.filled(3160, Answer.agreed)
}

// A tangle in which `agreed` and `refused` percent of the links have those answers.
fn answered(size: Size, seed: u16, agreed: Int = 0, refused: Int = 0) -> Project {
  var project = tangle(size, 6 + 200 / size, seed), rng = random.new(Int(seed) + 1)
  for cell in project.links.keys() {
    roll = rng.below(100)
    project.set_answer(
      cell,
      if roll < agreed { :agreed } else if roll < agreed + refused { :refused } else { :open },
    )
  }

  project
}

fn with_only(take project: Project, answers: [Answer]) -> Project {
  for cell, link in copy project.links {
    if not answers.has(link.answer) { project.paint(cell, none) }
  }

  project
}

test "whatever the answers, each assumption is needed, and the boxes and stages stay" (seed: u16) {
  set_time_limit(120s)
  for (size, agreed, refused) in [
    (7, 30, 20), (13, 20, 0), (16, 60, 30), (28, 35, 15), (30, 0, 60),
  ] {
    project = answered(size, seed, agreed: agreed, refused: refused)
    plan = untangle(project)
    expect plan.groups == untangle(answered(size, seed)).groups

    (unagreed, ruled_out) = (with_only(project, [:open, :refused]), with_only(project, [:refused]))
    for mark in plan.assumptions {
      expect mark.link.answer == :agreed or depends_on(unagreed, mark.cell.source, mark.cell.task)
      expect rework(plan, mark).circle.last() == mark.cell.source
      expect mark.link.answer != :refused or depends_on(ruled_out, mark.cell.source, mark.cell.task)
    }
  }
}

fn least_cost(project: Project, placed: [Int]) -> (Int, Int, Int) {
  left = project.tasks.map(task => task.id).filter(id => not placed.has(id))
  left.map(id => least_cost(project, placed + [id])).min() else plain_cost(project, placed)
}

test "whatever the answers, no order of a small project is cheaper than its plan" (seed: u16) {
  set_time_limit(120s)
  project = answered(3 + seed % 4, seed, agreed: seed / 4 % 3 * 25, refused: seed / 12 % 3 * 25)
  expect plain_cost(project, row_ids(project)) == least_cost(project, [])
}

test "a ruled-out link is kept, though that takes 78 strong assumptions" {
  set_time_limit(120s)
  var project = blank(80)
  project.paint(need(1, 2), :weak)
  project.set_answer(need(1, 2), :refused)
  for task in 3..=80 {
    project.paint(need(task, 1), :strong)
    project.paint(need(2, task), :strong)
  }

  expect listed(project).map(it => it.2) == List.filled(78, Answer.open)
}

test "one circle that's all ruled out doesn't get another ruled-out link of a large loop assumed" {
  var project = blank(13)
  for task in 1..=13 { project.paint(need(task, task % 13 + 1), :medium) }
  project.paint(need(3, 4), :strong)
  for cell in [need(10, 9), need(8, 3), need(9, 7)] { project.paint(cell, :medium) }
  for task in 4..=9 { project.set_answer(need(task, task + 1), :refused) }
  project.set_answer(need(10, 9), :refused)
  expect listed(project).filter(it => it.2 == :refused) is [(9, 10, _)] | [(10, 9, _)]
}

test "an agreed link that isn't needed leaves the list, and comes back as it was" {
  var project = ring(:medium)
  project.set_wording(need(1, 13), "Two doors")
  agree_to_all(edit project)
  project.paint(need(7, 6), none)
  expect listed(project) == []
  project.paint(need(7, 6), :weak)
  expect untangle(project).assumptions.map(mark => mark.link)
    == [Link { strength: :weak, answer: :agreed, wording: "Two doors" }]
}

type Edit = repaint(u8, Strength) | erase(u8) | move(u8, u8) | add_forward(u8, u8, Strength)
type Edits = List<Edit> where 1 <= it.size <= 4

test "once all is agreed, edits that close no new circle leave nothing to confirm" (
  seed: u16,
  edits: Edits,
) {
  set_time_limit(120s)
  size = 8 + seed % 25
  var project = answered(size, seed)
  agree_to_all(edit project)
  (cells, ids) = (project.links.keys(), row_ids(project))
  agreed = with_only(project, [:agreed]).links.keys()
  if agreed.is_empty() { return }

  for change in edits {
    match change {
      :repaint(pick, strength) => {
        cell = agreed[pick % agreed.size]
        if project.links.has(cell) { project.paint(cell, strength) }
      }
      :erase(pick) => project.paint(cells[pick % cells.size], none)
      :move(a, b) => project.move_task(ids[a % size], ids[b % size])
      :add_forward(a, b, strength) =>
        project.paint(need(ids[max(a % size, b % size)], ids[min(a % size, b % size)]), strength)
    }

    expect listed(project).filter(it => it.2 != :agreed) == []
  }
}

test "in a large project, agreeing to the suggestions in any order moves no row" (seed: u16) {
  set_time_limit(120s)
  var project = answered(18, seed), rng = random.new(seed)
  ids = row_ids(project)
  var suggested = untangle(project).assumptions.map(mark => mark.cell)
  rng.shuffle(edit suggested)
  for cell in suggested {
    make_edit(edit project, it => it.set_answer(cell, :agreed))
    expect row_ids(project) == ids and row_ids(afresh(project)) == ids
  }
}
