import test_tabs { css }
import ../helpers { drawn_links, open_sketch, rows }

with test_tabs

test "an empty project leads to the field for tasks, where Enter adds one" {
  tab = open_sketch([])
  tab.click("Add tasks")
  expect tab.is_focused("New tasks") and tab.is_disabled("Add")
  tab.type("New tasks", " Base ")
  tab.press("enter")
  tab.press("enter")
  expect tab.texts(css(".row-name span")) == ["Base"]
  expect tab.value("New tasks") == "" and tab.is_focused("New tasks")
}

test "a pasted list adds a task for each line that isn't blank, as one step" {
  tab = open_sketch(["."])
  tab.click("Add tasks")
  tab.paste("New tasks", "Base\r\n\n  Walls\nRoof\n")
  tab.click("Work order")
  tab.click("Tasks")
  tab.click("Add")
  expect tab.texts(css(".row-name span")) == ["A", "Base", "Walls", "Roof"]
  tab.click("Undo")
  expect tab.texts(css(".row-name span")) == ["A"]
}

test "tasks that don't fit stay in the field" {
  tab = open_sketch([])
  tab.click("Add tasks")
  tab.paste("New tasks", List.filled_by(82, i => "Job {i + 1}").join("\n"))
  tab.click("Add")
  expect tab.count(css(".row-name")) == 80 and tab.value("New tasks") == "Job 81\nJob 82"
  expect tab.is_visible("The grid is full. It has room for 80 tasks.") and tab.is_disabled("Add")
}

test "a click on a row's name renames that task everywhere, in one step" {
  tab = open_sketch([".s", "w."])
  tab.click("Rename B")
  expect tab.is_focused("Name of task 2")
  tab.type("Name of task 2", "Roof")
  tab.click("Assumptions")
  expect tab.texts(css(".assumption h4")) == ["Roof starts without A"]
  tab.click("Undo")
  expect tab.texts(css(".assumption h4")) == ["B starts without A"]
}

test "removing a task takes only its own links, and Undo brings them back" {
  tab = open_sketch([".s.", "..s", "w.."])
  tab.click("Tasks")
  tab.click("Remove A")
  expect drawn_links(tab) == ["B < C"] and tab.count(css(".box")) == 0
  tab.click("Undo")
  expect drawn_links(tab) == ["A < B", "B < C", "C < A"] and tab.count(css(".box")) == 1
}

test "moving a task in the list moves its row and its column, and changes no link" {
  tab = open_sketch([".s.", "...", "w.."], is_untangled: false)
  tab.click("Tasks")
  tab.press_in(css(".task-list > li:first-child button:not(.icon)"), "space")
  tab.press("down")
  tab.press("space")
  expect rows(tab) == ["B", "A", "C"] and drawn_links(tab) == ["A < B", "C < A"]
  expect tab.texts(css("#as-listed")) == ["As listed 0 backward"]
}

test "the project's title is saved" {
  tab = open_sketch(["."])
  tab.type("Project title", "Shed")
  tab.reload()
  expect tab.value("Project title") == "Shed"
}
