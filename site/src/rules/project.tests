import json
import ./calendar { parse_date }
import ./names { label_of }

fn three_tasks() -> Project {
  var project = Project("Shed")
  for name in ["Base", "Walls", "Roof"] { _ = project.add_task(name) }
  project.paint(project.cell(1, 0), :strong)
  project.paint(project.cell(2, 1), :weak)
  project
}

test "repainting a link keeps what was agreed about it" {
  var project = three_tasks()
  cell = project.cell(2, 1)
  project.set_wording(cell, "2 m high")
  project.set_answer(cell, :agreed)
  project.paint(cell, :medium)
  expect project.links.get(cell) == Link { strength: :medium, answer: :agreed, wording: "2 m high" }
}

test "a task can't need itself, or a task that isn't there" {
  var project = three_tasks()
  project.paint(project.cell(1, 1), :weak)
  project.paint(Cell { task: 1, source: 99 }, :weak)
  expect project == three_tasks()
}

test "a new task doesn't inherit the links of one that was removed" {
  var project = three_tasks()
  project.remove_task(2)
  expect project.add_task("Frame")
  expect project.tasks.map(task => task.name) == ["Base", "Roof", "Frame"]
  expect project.links.is_empty()
}

test "a task with a blank name still has a label" {
  var project = three_tasks()
  project.rename_task(2, "  ")
  expect project.tasks.map(task => label_of(task)) == ["Base", "Unnamed task", "Roof"]
}

test "a saved project reads back, unless it breaks the rules" {
  saved = json.encode(three_tasks())
  expect json.try_decode<Project>(saved) == three_tasks()
  expect json.try_decode<Project>(saved.replace(`"id":3`, `"id":2`)) is none
  expect json.try_decode<Project>(saved.replace(`"source":1`, `"source":7`)) is none
  expect json.try_decode<Project>(saved.replace(`"source":1`, `"source":2`)) is none
}

test "a task moves up, down or to the end" {
  var project = three_tasks()
  project.move_task(1, 3)
  expect project.tasks.map(task => task.id) == [2, 1, 3]
  project.move_task(3, 2)
  expect project.tasks.map(task => task.id) == [3, 2, 1]
  project.move_task(3, none)
  expect project.tasks.map(task => task.id) == [2, 1, 3]
}

type Id = Int where 0 <= it <= 4

type Edit =
  | add(Text)
  | rename(Id, Text)
  | estimate(Id, Days?)
  | book(Id, ProjectDate?)
  | move(Id, Id?)
  | remove(Id)
  | paint(Id, Id, Strength?)
  | answer(Id, Id, Answer)
  | word(Id, Id, Text)

test "whatever is done to a project, it reads back from its file as it was" (edits: List<Edit>) {
  var project = three_tasks()
  for change in edits {
    match change {
      :add(name) => _ = project.add_task(name)
      :rename(id, name) => project.rename_task(id, name)
      :estimate(id, days) => project.set_days(id, days)
      :book(id, date) => project.set_booking(id, date)
      :move(id, before) => project.move_task(id, before.map(it => Int(it)))
      :remove(id) => project.remove_task(id)
      :paint(task, source, strength) => project.paint(Cell { task, source }, strength)
      :answer(task, source, answer) => project.set_answer(Cell { task, source }, answer)
      :word(task, source, wording) => project.set_wording(Cell { task, source }, wording)
    }

    expect json.try_decode<Project>(json.encode(project)) == project
  }
}

test "a file is read with 80 tasks, and refused with 81" {
  size = each(80, 81)
  tasks = List.filled_by(size, id => "\{\"id\":{id},\"name\":\"\"}").join(",")
  saved = json.encode(Project()).replace(`"tasks":[]`, "\"tasks\":[{tasks}]")
  expect json.try_decode<Project>(saved)?.size() == if size == 80 { some(80) } else { none }
}

test "a task's days stay with it when it's renamed or moved, and go when it does" {
  var project = three_tasks()
  project.set_days(2, 7)
  project.rename_task(2, "Frame")
  project.move_task(2, 1)
  expect project.tasks[0] == Task { id: 2, name: "Frame", days: 7 }
  project.remove_task(2)
  expect project.add_task("Walls") and project.tasks.all(task => task.days is none)
}

test "a file is read only if its start is a date from 2000 to 2099" {
  date = each("2000-01-01", "2099-12-31", "1999-12-31", "2100-01-01", "2027-02-29", "soon")
  saved = json.encode(three_tasks()).replace(`"tasks":`, "\"start_date\":\"{date}\",\"tasks\":")
  expect (json.try_decode<Project>(saved) is not none) == (date is "2000-01-01" | "2099-12-31")
}

test "a file is read only if its days are whole numbers from 1 to 999" {
  days = each("1", "999", "0", "1000", "-3", "2.5", `"3"`)
  saved = json.encode(three_tasks()).replace(`"id":2`, "\"id\":2,\"days\":{days}")
  expect (json.try_decode<Project>(saved) is not none) == (days is "1" | "999")
}

test "a task's booking stays with it when it's renamed, moved or given days, and goes when it does" {
  var project = three_tasks()
  booking = parse_date("2027-01-16")
  project.set_booking(2, booking)
  project.rename_task(2, "Frame")
  project.move_task(2, 1)
  project.set_days(2, 7)
  expect project.tasks[0] == Task { id: 2, name: "Frame", days: 7, booking }
  expect project.tasks.count(task => task.booking is not none) == 1
  project.remove_task(2)
  expect project.add_task("Walls") and project.tasks.all(task => task.booking is none)
}

test "a file is read only if its bookings are dates from 2000 to 2099" {
  date = each("2000-01-01", "2099-12-31", "1999-12-31", "2100-01-01", "2027-02-29", "soon")
  saved = json.encode(three_tasks()).replace(`"id":2`, "\"id\":2,\"booking\":\"{date}\"")
  expect (json.try_decode<Project>(saved) is not none) == (date is "2000-01-01" | "2099-12-31")
}

test "a file from before bookings has none, and is written back as it was" {
  saved = `{"title":"Shed","tasks":[{"id":1,"name":"Base","days":3}],"links":[],"start_date":"2027-01-09"}`
  project = json.decode<Project>(saved)
  expect project.tasks == [Task { id: 1, name: "Base", days: 3, booking: none }]
  expect json.encode(project) == saved
}
