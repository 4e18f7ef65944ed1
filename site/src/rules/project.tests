import json

fn three_tasks() -> Project {
  var project = Project("Shed")
  for name in ["Base", "Walls", "Roof"] { _ = project.add_task(name) }
  project.paint(project.cell(1, 0), :strong)
  project.paint(project.cell(2, 1), :weak)
  project
}

test "repainting a link keeps what was agreed about it" {
  var project = three_tasks()
  cell = project.cell(2, 1)
  project.set_wording(cell, "2 m high")
  project.set_answer(cell, :agreed)
  project.paint(cell, :medium)
  expect project.links.get(cell) == Link { strength: :medium, answer: :agreed, wording: "2 m high" }
}

test "a task can't need itself, or a task that isn't there" {
  var project = three_tasks()
  project.paint(project.cell(1, 1), :weak)
  project.paint(Cell { task: 1, source: 99 }, :weak)
  expect project == three_tasks()
}

test "a new task doesn't inherit the links of one that was removed" {
  var project = three_tasks()
  project.remove_task(2)
  expect project.add_task("Frame")
  expect project.tasks.map(task => task.name) == ["Base", "Roof", "Frame"]
  expect project.links.is_empty()
}

test "a task with a blank name still has a label" {
  var project = three_tasks()
  project.rename_task(2, "  ")
  expect project.tasks.map(task => task.label()) == ["Base", "Unnamed task", "Roof"]
}

test "a saved project reads back, unless it breaks the rules" {
  saved = json.encode(three_tasks())
  expect json.try_decode<Project>(saved) == three_tasks()
  expect json.try_decode<Project>(saved.replace(`"id":3`, `"id":2`)) is none
  expect json.try_decode<Project>(saved.replace(`"source":1`, `"source":7`)) is none
  expect json.try_decode<Project>(saved.replace(`"source":1`, `"source":2`)) is none
}

test "a task moves up, down or to the end" {
  var project = three_tasks()
  project.move_task(1, 3)
  expect project.tasks.map(task => task.id) == [2, 1, 3]
  project.move_task(3, 2)
  expect project.tasks.map(task => task.id) == [3, 2, 1]
  project.move_task(3, none)
  expect project.tasks.map(task => task.id) == [2, 1, 3]
}
