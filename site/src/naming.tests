// Where tasks that have the same name get their numbers, and where they don't.
import test_tabs { BrowserTab, css }
import ./helpers { cards, grid_file, open_project, project_file, saved_project }
import ./rules/helpers as projects

with test_tabs

fn open_reviews() -> BrowserTab {
  var project = projects.sketch(["..w", "s..", ".s."])
  for index, name in ["Review", "Plan", "Review"] { project.rename_task(index + 1, name) }
  open_project(project)
}

test "the brief tells two tasks of one name apart, even from a third that has their number" {
  tab = open_reviews()
  tab.click("Brief for the client")
  expect tab.texts(css(".brief .heading b")) == ["Review (1) starts without Review (3)"]
  expect tab.is_visible("If it's wrong, revisit Review (1), Plan, Review (3).")
  expect tab.texts(css(".brief dd")) == ["Review (1) → Plan → Review (3)"]

  for label in ["Close", "Tasks"] { tab.click(label) }
  tab.type("Name of task 2", "Review (3)")
  tab.click("Brief for the client")
  expect tab.texts(css(".brief dd")) == ["Review (1) → Review (3) (2) → Review (3)"]
  tab.click("Copy as text")
  expect (tab.copied() else "").ends_with("- Review (1) → Review (3) (2) → Review (3)\n")
}

test "so do the Work order tab, the cards and what's ruled out" {
  tab = open_reviews()
  tab.click("Work order")
  expect tab.texts(css(".step"))
    == ["Review (1) assumes Review (3)", "Plan", "Review (3) then check what Review (1) assumed"]

  tab.click("Assumptions")
  expect cards(tab) == ["Review (1) starts without Review (3)"]
  expect tab.texts(css(".risk")) == ["If it's wrong, revisit Review (1), Plan, Review (3)."]
  tab.click("Can't assume: Review (1) without Review (3)")
  expect tab.texts(css(".ruled-out span")) == ["Review (1) waits for Review (3)"]
  expect tab.is_visible("To assume instead: Plan without Review (1).")
}

test "the grid, the task list and the files have the names as they were typed" {
  tab = open_reviews()
  tab.click("Agreed: Review (1) without Review (3)")
  typed: List<Text> = ["Review", "Plan", "Review"]
  expect tab.texts(css(".row-name span")) == typed and tab.texts(css(".column-name span")) == typed
  expect saved_project(tab).tasks.map(task => task.name) == typed
  tab.click("Tasks")
  expect tab.value("Name of task 3") == "Review"
  expect grid_file(tab).text().contains("Sketch,Review,Plan,Review\r\n")
}

test "a name that runs right to left is copied between marks, and saved and downloaded without" {
  var project = projects.dated_house()
  project.rename_task(2, "שלד")
  tab = open_project(project)
  tab.click("Brief for the client")
  tab.click("Copy as text")
  expect (tab.copied() else "").contains("\n- Layout → \u{2068}שלד\u{2069} → Services\n")
  tab.click("Close")
  expect project_file(tab).text().contains(`"name":"שלד"`) and saved_project(tab) == project
  expect grid_file(tab).text().contains("Sketch,Layout,שלד,Services,")
}

test "two names that differ by an invisible character get their numbers, and keep that character" {
  hidden = each("\u{200b}", "\u{ad}", "\u{200e}")
  var project = projects.sketch([".w", "s."])
  project.rename_task(1, "Review")
  project.rename_task(2, "Review{hidden}")
  tab = open_project(project)
  expect seen(cards(tab), hidden) == ["Review (1) starts without Review (2)"]
  tab.click("Work order")
  expect seen(tab.texts(css(".step")), hidden)
    == ["Review (1) assumes Review (2)", "Review (2) then check what Review (1) assumed"]
  tab.click("Brief for the client")
  expect seen(tab.texts(css(".brief dd")), hidden) == ["Review (1) → Review (2)"]
  tab.click("Close")
  expect project_file(tab).text().contains("\"Review{hidden}\"")
}

fn seen(texts: [Text], hidden: Str) -> List<Text> { texts.map(text => text.replace(hidden, "")) }
