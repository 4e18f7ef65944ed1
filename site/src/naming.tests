// Where tasks that have the same name get their numbers, and where they don't.
import test_tabs { BrowserTab, css, wait }
import ./helpers {
  caption, cards, grid_file, notices, open_project, point_at_cell, project_file, saved_project,
}
import ./rules/calendar { parse_date }
import ./rules/helpers as projects

with test_tabs

fn open_reviews() -> BrowserTab {
  var project = projects.sketch(["..w", "s..", ".s."])
  for index, name in ["Review", "Plan", "Review"] { project.rename_task(index + 1, name) }
  open_project(project)
}

test "the brief tells two tasks of one name apart, even from a third that has their number" {
  tab = open_reviews()
  tab.click("Brief for the client")
  expect tab.texts(css(".brief .heading b")) == ["Review (1) starts without Review (3)"]
  expect tab.is_visible("If it's wrong, revisit Review (1), Plan, Review (3).")
  expect tab.texts(css(".brief dd")) == ["Review (1) → Plan → Review (3)"]

  for label in ["Close", "Tasks"] { tab.click(label) }
  tab.type("Name of task 2", "Review (3)")
  tab.click("Brief for the client")
  expect tab.texts(css(".brief dd")) == ["Review (1) → Review (3) (2) → Review (3)"]
  tab.click("Copy as text")
  expect (tab.copied() else "").ends_with("- Review (1) → Review (3) (2) → Review (3)\n")
}

test "so do the Work order tab, the cards and what's ruled out" {
  tab = open_reviews()
  tab.click("Work order")
  expect tab.texts(css(".step"))
    == ["Review (1) assumes Review (3)", "Plan", "Review (3) then check what Review (1) assumed"]

  tab.click("Assumptions")
  expect cards(tab) == ["Review (1) starts without Review (3)"]
  expect tab.texts(css(".risk")) == ["If it's wrong, revisit Review (1), Plan, Review (3)."]
  tab.click("Can't assume: Review (1) without Review (3)")
  expect tab.texts(css(".ruled-out span")) == ["Review (1) waits for Review (3)"]
  expect tab.is_visible("To assume instead: Plan without Review (1).")
}

test "the grid, the task list and the files have the names as they were typed" {
  tab = open_reviews()
  tab.click("Agreed: Review (1) without Review (3)")
  typed: List<Text> = ["Review", "Plan", "Review"]
  expect tab.texts(css(".row-name span")) == typed and tab.texts(css(".column-name span")) == typed
  expect saved_project(tab).tasks.map(task => task.name) == typed
  tab.click("Tasks")
  expect tab.value("Name of task 3") == "Review"
  expect grid_file(tab).text().contains("Sketch,Review,Plan,Review\r\n")
}

test "the Schedule tab and a booking have the numbers, but the caption and a notice don't" {
  tab = open_project(projects.dated_house())
  tab.click("Tasks")
  for number in [2, 5] { tab.type("Name of task {number}", "Review") }
  tab.click("Schedule")
  expect tab.texts(css(".timed .name span:first-child"))
    == ["Layout", "Review (5)", "Review (2)", "Services", "Permit"]
  tab.click("Book Review (5)")
  expect tab.texts(css(".booking h2")) == ["Book Review (5)"]
  tab.type("Booked date", "2027-01-18")
  tab.click("Save")
  expect tab.texts(css(".timed"))[3]
    == "Review (5) 18 Jan 2027 to 19 Jan 2027, 5 days spare (booked)"
  tasks = saved_project(tab).tasks
  expect tasks.map(task => task.name) == ["Layout", "Review", "Services", "Permit", "Review"]
  expect tasks.map(task => task.booking) == [none, none, none, none, parse_date("2027-01-18")]

  point_at_cell(tab, 1, 0)
  expect caption(tab) == "Review needs Layout. This strong link flows forward."
  tab.click("Tasks")
  tab.click(css(".task-list > li:nth-child(5) button.icon"))
  expect notices(tab) == ["Removed Review and its links. Undo brings them back."]
  expect saved_project(tab).tasks.map(task => task.id) == [1, 2, 3, 4]
}

test "a blank name is unnamed everywhere, but the grid and its caption keep an invisible one" {
  tab = open_project(projects.dated_house())
  for (typed, in_grid) in [("", "Unnamed task"), ("\u{200b}", "\u{200b}")] {
    tab.click("Tasks")
    tab.type("Name of task 5", typed)
    tab.click("Work order")
    expect tab.texts(css(".step"))[3] == "Unnamed task"
    expect tab.texts(css(".row-name span"))[4] == in_grid
    point_at_cell(tab, 3, 3)
    expect caption(tab) == "{in_grid} needs 0 tasks, and feeds 0."
  }
}

test "a name that runs right to left is copied between marks, and saved and downloaded without" {
  var project = projects.dated_house()
  project.rename_task(2, "שלד")
  tab = open_project(project)
  tab.click("Brief for the client")
  tab.click("Copy as text")
  expect (tab.copied() else "").contains("\n- Layout → \u{2068}שלד\u{2069} → Services\n")
  tab.click("Close")
  expect project_file(tab).text().contains(`"name":"שלד"`) and saved_project(tab) == project
  expect grid_file(tab).text().contains("Sketch,Layout,שלד,Services,")
}

test "two names that differ by an invisible character get their numbers, and keep that character" {
  hidden = each("\u{200b}", "\u{ad}", "\u{200e}")
  var project = projects.sketch([".w", "s."])
  project.rename_task(1, "Review")
  project.rename_task(2, "Review{hidden}")
  tab = open_project(project)
  expect seen(cards(tab), hidden) == ["Review (1) starts without Review (2)"]
  tab.click("Work order")
  expect seen(tab.texts(css(".step")), hidden)
    == ["Review (1) assumes Review (2)", "Review (2) then check what Review (1) assumed"]
  tab.click("Brief for the client")
  expect seen(tab.texts(css(".brief dd")), hidden) == ["Review (1) → Review (2)"]
  tab.click("Close")
  expect project_file(tab).text().contains("\"Review{hidden}\"")
}

fn seen(texts: [Text], hidden: Str) -> List<Text> { texts.map(text => text.replace(hidden, "")) }
