import test_tabs { css, open_tab }
import ../helpers { backward_cells, open_project, open_sketch }
import ../rules/helpers as projects { name_of }

with test_tabs

test "the brief shows the example's assumptions and stages" {
  tab = open_tab("/")
  tab.click("Agreed: Facade without Energy model")
  tab.click("Brief for the client")
  expect tab.texts(css(".summary"))
    == ["16 tasks in 5 stages, with 3 loops broken by 5 assumptions. It finishes on day 96."]
  expect tab.texts(css(".brief .badge"))
    == ["To confirm", "To confirm", "Agreed", "To confirm", "To confirm"]
  expect tab.texts(css(".brief li"))[3].contains("A heat pump draws on the lake.")
  expect tab.texts(css(".brief dd"))[2..4] == [
    "Facade → Daylight study → Lighting → Energy model → Heating Foundations",
    "Finishes → Cost plan",
  ]
  tab.click("Close")
  expect tab.count(css(".brief")) == 0
}

test "whatever the project, the brief has each backward link with its own wording and answer" {
  var project = projects.many_loops(u16(each(0..6)))
  for cell in project.links.keys() { project.set_wording(cell, " {cell.task} by {cell.source} ") }
  tab = open_project(project)
  backward = backward_cells(tab, project)
  tab.click("Brief for the client")
  expect tab.texts(css(".brief .heading b")) == backward.map(cell => {
    "{name_of(project, cell.task)} starts without {name_of(project, cell.source)}"
  })

  expect tab.texts(css(".brief .wording")) == backward.map(cell => "{cell.task} by {cell.source}")
  expect tab.texts(css(".brief .badge")).map(badge => badge == "Agreed")
    == backward.map(cell => project.links.get(cell)?.answer == :agreed)
}

test "the brief's work order is the Work order tab's, and has each task once" {
  project = projects.many_loops(u16(each(0..6)))
  tab = open_project(project)
  tab.click("Work order")
  steps = tab.texts(css(".work-order :is(h3, .step)"))
    .map(text => Text(text.cut_text(" assumes").0.cut_text(" then check").0))
  tab.click("Brief for the client")
  listed = tab.texts(css(".brief :is(dt, dd p)"))
    .flat_map(line => line.split_text(" → ").map(it => Text(it)))
  expect listed == steps
  expect listed.filter(text => not text.starts_with("Stage")).sorted()
    == project.tasks.map(task => task.name).sorted()
}

test "a link that's ruled out but still points backward is in the brief, as unresolved" {
  var project = projects.sketch([".w", "s."])
  for cell in project.links.keys() { project.set_answer(cell, :refused) }
  tab = open_project(project)
  tab.click("Brief for the client")
  expect tab.texts(css(".brief .badge")) == ["Ruled out, and unresolved"]
}

test "a loop isn't called broken until its ruled-out assumption is allowed again" {
  var project = projects.sketch([".w", "s."])
  project.rename_task(1, "Roof")
  project.rename_task(2, "Walls")
  for cell in project.links.keys() { project.set_answer(cell, :refused) }
  tab = open_project(project)
  tab.click("Work order")
  expect tab.texts(css(".step"))[0] == "Roof assumes Walls (ruled out)"
  tab.click("Brief for the client")
  expect tab.texts(css(".summary"))
    == ["2 tasks in 1 stage, with 1 loop and 1 assumption. Ruled out and unresolved: 1."]

  for label in ["Close", "Assumptions", "Allow again: Roof without Walls", "Brief for the client"] {
    tab.click(label)
  }

  expect tab.texts(css(".summary")) == ["2 tasks in 1 stage, with 1 loop broken by 1 assumption."]
}

test "the summary counts only the ruled-out links that are assumed" {
  var project = projects.sketch([".w....", "w.....", "...w..", "..w...", ".....w", "....w."])
  for cell in project.links.keys()[..5] { project.set_answer(cell, :refused) }
  tab = open_project(project)
  tab.click("Brief for the client")
  expect tab.texts(css(".summary"))
    == ["6 tasks in 1 stage, with 3 loops and 3 assumptions. Ruled out and unresolved: 2."]
}

test "the brief is copied as plain text" {
  tab = open_sketch([".s..", "w...", "m...", "...."])
  tab.click("Brief for the client")
  tab.click("Copy as text")
  expect tab.copied() == """
    Sketch
    4 tasks in 2 stages, with 1 loop broken by 1 assumption.

    ASSUMPTIONS

    1. B starts without A [To confirm]
       The assumption is still to be written.
       If it's wrong, revisit B, A.

    WORK ORDER
    What's in one stage can go on side by side. Work through a loop in order, and check each assumption as soon as the task that it's about is done.

    Stage 1
    - B → A
    - D

    Stage 2
    - C

    """
}

test "a brief with no loops says so" {
  tab = open_sketch(["."])
  tab.click("Brief for the client")
  expect tab.texts(css(".summary")) == ["1 task in 1 stage, with no loops and nothing to assume."]
  expect tab.texts(css(".brief h3")) == ["Work order"]
}
