import test_tabs { css, open_tab }
import ../helpers { backward_cells, click_cell, open_project, open_sketch }
import ../rules/helpers as projects

with test_tabs

test "the example's work order has each task in its stage, with what it assumes" {
  tab = open_tab("/")
  tab.click("Work order")
  expect tab.texts(css(".work-order :is(h3, .loop-tag, .step)")) == [
    "Stage 1",
    "Client brief",
    "Site survey",
    "Ground report",
    "Stage 2",
    "Loop A",
    "Floor plans assumes Stairs and lifts, Structural grid",
    "Fire strategy",
    "Stairs and lifts",
    "Structural grid",
    "Stage 3",
    "Loop B",
    "Facade assumes Energy model",
    "Daylight study",
    "Lighting",
    "Energy model assumes Heating",
    "Heating",
    "Foundations",
    "Stage 4",
    "Loop C",
    "Finishes assumes Cost plan",
    "Cost plan",
    "Stage 5",
    "Planning permit",
  ]
  expect tab.count(css(".loop .step")) == 11
}

test "the work order follows the painting, even while the grid is as listed" {
  tab = open_sketch(["..", ".."], is_untangled: false)
  tab.click("Work order")
  expect tab.texts(css(".work-stage")) == ["Stage 1 A B"]
  click_cell(tab, 0, 1)
  expect tab.texts(css(".work-stage")) == ["Stage 1 B", "Stage 2 A"]
}

test "whatever the project, a task's step says just what's drawn backward in its row" {
  project = projects.many_loops(u16(each(0..6)))
  tab = open_project(project)
  backward = backward_cells(tab, project)
  tab.click("Work order")
  steps = project.tasks.map(task => {
    names = backward.filter(cell => cell.task == task.id).map(cell => project.name_of(cell.source))
    if names.is_empty() { task.name } else { "{task.name} assumes {names.join(", ")}" }
  })

  expect tab.texts(css(".step")).sorted() == steps.sorted()
}

test "with no tasks, the work order asks for some" {
  tab = open_sketch([])
  tab.click("Work order")
  expect tab.has_text(css("aside"), "Add some tasks") and tab.count(css(".work-stage")) == 0
}
