import test_tabs { css }
import ../helpers {
  drawn_links, give_days, move_down, open_project, open_sketch, rows, saved_project,
}
import ../rules/helpers as projects

with test_tabs

test "an empty project leads to the field for tasks, where Enter adds one" {
  tab = open_sketch([])
  tab.click("Add tasks")
  expect tab.is_focused("New tasks") and tab.is_disabled("Add")
  tab.type("New tasks", " Base ")
  tab.press("enter")
  tab.press("enter")
  expect tab.texts(css(".row-name span")) == ["Base"]
  expect tab.value("New tasks") == "" and tab.is_focused("New tasks")
}

test "a pasted list adds a task for each line that isn't blank, as one step" {
  tab = open_sketch(["."])
  tab.click("Add tasks")
  tab.paste("New tasks", "Base\r\n\n  Walls\nRoof\n")
  tab.click("Work order")
  tab.click("Tasks")
  tab.click("Add")
  expect tab.texts(css(".row-name span")) == ["A", "Base", "Walls", "Roof"]
  tab.click("Undo")
  expect tab.texts(css(".row-name span")) == ["A"]
}

test "tasks that don't fit stay in the field" {
  tab = open_sketch([])
  tab.click("Add tasks")
  tab.paste("New tasks", List.filled_by(82, i => "Job {i + 1}").join("\n"))
  tab.click("Add")
  expect tab.count(css(".row-name")) == 80 and tab.value("New tasks") == "Job 81\nJob 82"
  expect tab.is_visible("The grid is full. It has room for 80 tasks.") and tab.is_disabled("Add")
}

test "a click on a row's name renames that task everywhere, in one step" {
  tab = open_sketch([".s", "w."])
  tab.click("Rename B")
  expect tab.is_focused("Name of task 2")
  tab.type("Name of task 2", "Roof")
  tab.click("Assumptions")
  expect tab.texts(css(".assumption h4")) == ["Roof starts without A"]
  tab.click("Undo")
  expect tab.texts(css(".assumption h4")) == ["B starts without A"]
}

test "removing a task takes only its own links, and Undo brings them back" {
  tab = open_sketch([".s.", "..s", "w.."])
  tab.click("Tasks")
  tab.click("Remove A")
  expect drawn_links(tab) == ["B < C"] and tab.count(css(".box")) == 0
  tab.click("Undo")
  expect drawn_links(tab) == ["A < B", "B < C", "C < A"] and tab.count(css(".box")) == 1
}

test "moving a task in the list moves its row and its column, and changes no link" {
  tab = open_sketch([".s.", "...", "w.."], is_untangled: false)
  tab.click("Tasks")
  move_down(tab, 0)
  expect rows(tab) == ["B", "A", "C"] and drawn_links(tab) == ["A < B", "C < A"]
  expect tab.texts(css("#as-listed")) == ["As listed 0 backward"]
}

test "the project's title is saved" {
  tab = open_sketch(["."])
  tab.type("Project title", "Shed")
  tab.reload()
  expect tab.value("Project title") == "Shed"
}

test "days are stored at Enter or on leaving, and can be undone and blanked" {
  tab = open_sketch(["..", ".."])
  give_days(tab, 1, " 007 ")
  tab.type("Days of task 2", "999")
  tab.click("Assumptions")
  tab.reload()
  tab.click("Tasks")
  expect tab.value("Days of task 1") == "7" and tab.value("Days of task 2") == "999"
  give_days(tab, 2, "14")
  give_days(tab, 1, " ")
  expect saved_project(tab).tasks.map(task => task.days) == [none, some(14)]
  tab.click("Undo")
  tab.click("Undo")
  expect tab.value("Days of task 1") == "7" and tab.value("Days of task 2") == "999"
}

test "other days get a message and change nothing, even if they began as a good number" {
  message = "Days must be a whole number from 1 to 999."
  wrong = each("0", "1000", "2.5", "-3", "+3", "1e2", "3 days", "99999999999999999999")
  tab = open_sketch(["."])
  give_days(tab, 1, "3")
  tab.reload()
  tab.click("Tasks")
  for length in 0..=wrong.size { tab.type("Days of task 1", wrong[..length]) }
  expect tab.is_visible(message)
  tab.press(each("enter", "tab"))
  expect tab.is_visible(message) and tab.value("Days of task 1") == "3"
  expect saved_project(tab).tasks[0].days == 3 and tab.is_disabled("Undo")
  give_days(tab, 1, "4")
  expect not tab.is_visible(message)
}

test "days that were typed over and put back still follow Undo" {
  tab = open_sketch(["."])
  give_days(tab, 1, "3")
  for text in ["30", "3"] { tab.type("Days of task 1", text) }
  tab.click("Undo")
  expect tab.value("Days of task 1") == ""
}

test "entering days changes nothing else in the project, not even its last order" {
  var project = projects.many_loops(1)
  if each(false, true) {
    projects.make_edit(edit project, it => it.paint(it.cell(0, 9), :strong))
  }

  tab = open_project(project)
  give_days(tab, 3, "12")
  project.set_days(project.tasks[2].id, 12)
  expect saved_project(tab) == project
}

test "the message about a task's days doesn't pass to a new task that gets its id" {
  tab = open_sketch(["."])
  give_days(tab, 1, "0")
  expect tab.count(css(".task p")) == 1
  tab.click("Remove A")
  tab.type("New tasks", "Roof")
  tab.press("enter")
  expect tab.count(css(".task")) == 1 and tab.count(css(".task p")) == 0
}

test "that message outlasts an Undo that has nothing to undo, but not an edit" {
  tab = open_sketch(["."])
  give_days(tab, 1, "0")
  tab.click("Strong")
  tab.press("ctrl+z")
  expect tab.count(css(".task p")) == 1
  tab.type("Project title", "Shed")
  expect tab.count(css(".task p")) == 0
}
