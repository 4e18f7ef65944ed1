import ./helpers { blank, depends_on, sketch, tangle }
import ./project { Strength }

// Such as "1:B 2:CA", where the tasks that share a box are written together after their stage.
fn outline(project: Project) -> Text {
  plan = untangle(project)
  names = plan.order.map(task => project.tasks[task].name)
  plan.groups.map(group => "{group.stage}:{names[group.start..group.end].join("")}").join(" ")
}

// Such as "A?B", where A has to assume something about B.
fn assumed(project: Project) -> List<Text> {
  plan = untangle(project)
  names = plan.order.map(task => project.tasks[task].name)
  plan.assumptions.map(mark => "{names[mark.row]}?{names[mark.column]}")
}

expect outline(sketch([])) == ""
expect outline(sketch(["...", "...", "..."])) == "1:A 1:B 1:C"

test "a project with no circles needs no assumptions, however it's listed" {
  project = sketch([".s..", "..w.", "....", "..m."])
  expect outline(project) == "1:C 2:B 2:D 3:A"
  expect assumed(project) == []
}

test "a circle is broken at its weakest link" {
  project = sketch([".s..", "..w.", "m..s", "...."])
  expect outline(project) == "1:D 2:BAC"
  expect assumed(project) == ["B?C"]
}

test "two weak links are assumed in place of one medium link" {
  project = sketch([".m..", "..ww", "s...", "s..."])
  expect assumed(project) == ["B?C", "B?D"]
}

test "two medium links are assumed in place of one strong link, but four aren't" {
  expect assumed(sketch([".s..", "..mm", "s...", "s..."])) == ["B?C", "B?D"]
  expect assumed(sketch([".s....", "..mmmm", "s.....", "s.....", "s.....", "s....."])) == ["A?B"]
}

test "a refused link is kept, even at the price of a strong one" {
  var project = sketch([".w", "s."])
  project.set_answer(project.cell(0, 1), :refused)
  expect assumed(project) == ["B?A"]
}

test "a circle that's refused all the way round still has a backward link, which is listed" {
  var project = sketch([".w", "s."])
  for cell in project.links.keys() { project.set_answer(cell, :refused) }
  expect assumed(project) == ["A?B"]
}

test "an agreed link is preferred to a weaker one" {
  var project = sketch([".w", "s."])
  project.set_answer(project.cell(1, 0), :agreed)
  expect assumed(project) == ["B?A"]
}

test "agreeing to the assumptions one by one never changes the order" {
  var project = tangle(each(6, 12, 20), 22, u16(each(0..4)))
  if project.size() > 12 {
    // Above the exact limit, this is only promised while every agreed link is a suggested one.
    for cell in project.links.keys() { project.set_answer(cell, :open) }
  }

  plan = untangle(project)
  for mark in plan.assumptions {
    project.set_answer(mark.cell, :agreed)
    expect untangle(project).order == plan.order
  }
}

test "the boxes and the assumptions match a plain model" {
  project = tangle(each(1, 5, 9, 16), each(8, 15, 40), u16(each(0..4)))
  plan = untangle(project)
  ids = plan.order.map(task => project.tasks[task].id)
  var backward = List<Cell>()
  for row, task in ids {
    for column, source in ids {
      is_boxed = plan.groups.any(group => group.holds(row) and group.holds(column))
      expect is_boxed == (depends_on(project, task, source) and depends_on(project, source, task))
      if row < column and project.links.has(Cell { task, source }) {
        backward.push(Cell { task, source })
      }
    }
  }

  expect plan.assumptions.map(mark => mark.cell) == backward
  expect plan.marks.size == project.links.size
}

test "a large loop keeps every refused link, so long as those don't form a circle themselves" {
  var project = tangle(24, 25, u16(each(0..6)))
  for cell in project.links.keys() {
    project.set_answer(cell, if cell.task < cell.source { :refused } else { :open })
  }

  plan = untangle(project)
  expect plan.groups.any(group => group.end - group.start > 12)
  expect plan.assumptions.all(mark => mark.link.answer == :open)
}

test "any painting gets a plan, with each task as early as it can be" (
  strokes: List<(u8, u8, Strength?)>,
) {
  var project = sketch(["", "", "", "", "", "", ""])
  for (task, source, strength) in strokes {
    project.paint(project.cell(task % 7, source % 7), strength)
  }

  plan = untangle(project)
  for group in plan.groups {
    sources = plan.marks.filter(mark => group.holds(mark.row) and not group.holds(mark.column))
    earlier = plan.groups.filter(other => sources.any(mark => other.holds(mark.column)))
    expect group.stage == (earlier.map(other => other.stage).max() else 0) + 1
  }
}

test "the longest chain, and the fullest grid, both get a plan" {
  set_time_limit(120s)
  var chain = blank(80)
  for task in 1..80 { chain.paint(chain.cell(task - 1, task), :weak) }
  expect untangle(chain).groups.last()?.stage == 80
  expect untangle(tangle(80, 100, 0)).assumptions.size == 80 * 79 / 2
}
