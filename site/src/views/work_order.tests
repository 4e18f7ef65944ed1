import test_tabs { css, open_tab }
import ../helpers { backward_cells, click_cell, open_project, open_sketch }
import ../rules/helpers as projects { name_of }

with test_tabs

test "the example's work order has each task in its stage, with what it assumes" {
  tab = open_tab("/")
  tab.click("Work order")
  expect tab.texts(css(".work-order :is(h3, .loop-tag, .step)")) == [
    "Stage 1",
    "Client brief",
    "Site survey",
    "Ground report",
    "Stage 2",
    "Loop A",
    "Floor plans assumes Stairs and lifts, Structural grid",
    "Fire strategy",
    "Stairs and lifts then check what Floor plans assumed",
    "Structural grid then check what Floor plans assumed",
    "Stage 3",
    "Loop B",
    "Facade assumes Energy model",
    "Daylight study",
    "Lighting",
    "Energy model assumes Heating then check what Facade assumed",
    "Heating then check what Energy model assumed",
    "Foundations",
    "Stage 4",
    "Loop C",
    "Finishes assumes Cost plan",
    "Cost plan then check what Finishes assumed",
    "Stage 5",
    "Planning permit",
  ]
  expect tab.count(css(".loop .step")) == 11
}

test "a source's step says whose assumptions to check, in working order" {
  var project = projects.sketch(["..w", "s.w", ".s."])
  if each(false, true) { project.move_task(1, none) }
  tab = open_project(project)
  tab.click("Work order")
  expect tab.texts(css(".step")) == ["A assumes C", "B assumes C", "C then check what A, B assumed"]
}

test "only the source of an assumption that's ruled out is flagged" {
  var project = projects.sketch([".ww", "s..", "s.."])
  for cell in [project.cell(0, 1), project.cell(1, 0)] { project.set_answer(cell, :refused) }
  tab = open_project(project)
  tab.click("Work order")
  expect tab.texts(css(".step"))[0] == "A assumes B (ruled out), C"
}

test "the tab and the brief both say when to check an assumption" {
  note = "What's in one stage can go on side by side. Work through a loop in order, and check each assumption as soon as the task that it's about is done."
  tab = open_project(projects.house())
  tab.click("Work order")
  tab.click("Brief for the client")
  expect tab.has_text(css("aside"), note) and tab.has_text(css(".brief"), note)
}

test "the work order follows the painting, even while the grid is as listed" {
  tab = open_sketch(["..", ".."], is_untangled: false)
  tab.click("Work order")
  expect tab.texts(css(".work-stage")) == ["Stage 1 A B"]
  click_cell(tab, 0, 1)
  expect tab.texts(css(".work-stage")) == ["Stage 1 B", "Stage 2 A"]
}

test "whatever the project, a task's step says just what's drawn backward in its row and column" {
  project = projects.many_loops(u16(each(0..6)))
  tab = open_project(project)
  backward = backward_cells(tab, project)
  tab.click("Work order")
  steps = project.tasks.map(task => {
    names = backward.filter(cell => cell.task == task.id).map(cell => {
      flag = if project.links.get(cell)?.answer == :refused { " (ruled out)" } else { "" }
      "{name_of(project, cell.source)}{flag}"
    })

    others =
      backward.filter(cell => cell.source == task.id).map(cell => name_of(project, cell.task))
    var step = copy task.name
    if not names.is_empty() { step.add(" assumes {names.join(", ")}") }
    if not others.is_empty() { step.add(" then check what {others.join(", ")} assumed") }
    step
  })

  expect tab.texts(css(".step")).sorted() == steps.sorted()
}

test "with no tasks, the work order asks for some" {
  tab = open_sketch([])
  tab.click("Work order")
  expect tab.has_text(css("aside"), "Add some tasks") and tab.count(css(".work-stage")) == 0
}
