import test_tabs { css, open_tab }
import ../helpers {
  backward_cells, caption, cards, click_cell, drawn_links, open_project, open_sketch, point_at_link,
  rows,
}
import ../rules/helpers as projects { name_of }

with test_tabs

test "the example's five backward links are listed under their loops, with the work at risk" {
  tab = open_tab("/")
  expect tab.texts(css("aside h3, aside h4")) == [
    "Loop A 4 tasks, in stage 2",
    "Floor plans starts without Stairs and lifts",
    "Floor plans starts without Structural grid",
    "Loop B 5 tasks, in stage 3",
    "Facade starts without Energy model",
    "Energy model starts without Heating",
    "Loop C 2 tasks, in stage 4",
    "Finishes starts without Cost plan",
  ]
  expect tab.texts(css(".strength")) == ["Weak", "Weak", "Weak", "Medium", "Weak"]
  expect tab.texts(css(".risk"))[0]
    == "Needed on day 6, and checked after day 29. If it's wrong, revisit Floor plans, Fire strategy, Stairs and lifts. That's up to 24 days of work, and 24 days of delay."
  expect tab.value("What Floor plans assumes about Structural grid")
    == "Columns stand on a 7.2 m grid."
}

test "whatever the project, each link that's drawn backward has one card, and nothing else has" {
  project = projects.many_loops(u16(each(0..6)))
  tab = open_project(project)
  backward = backward_cells(tab, project)
  expect tab.count(css("aside .loop-tag")) > 1
  expect cards(tab) == backward.map(cell => {
    "{name_of(project, cell.task)} starts without {name_of(project, cell.source)}"
  })

  expect tab.count(css(".link .backward")) == backward.size
}

test "the most loops that a project can have each get their own letter, and their card" {
  set_time_limit(120s)
  var project = projects.blank(80)
  for task in 0..80 { project.paint(project.cell(task, task ^ 1), :weak) }
  tab = open_project(project)
  expect Set.of(tab.texts(css("aside .loop-tag"))).size == 40
  expect cards(tab) == List.filled_by(40, i => "Task {2 * i + 1} starts without Task {2 * i + 2}")
}

test "with no circles there's nothing to assume, even if the list is in the wrong order" {
  tab = open_sketch([".s", ".."], is_untangled: false)
  expect cards(tab) == [] and tab.has_text(css("aside"), "nothing to assume")
}

test "an agreed assumption is counted, turns green, and can't be reworded until it's unticked" {
  tab = open_sketch([".ww", "s..", "s.."])
  tab.click("Agreed: A without C")
  expect tab.is_visible("1 of 2 agreed")
  expect ["value", "max"].map(name => tab.attribute(css("progress"), name) else "") == ["1", "2"]
  expect drawn_links(tab, "[data-answer=agreed]") == ["A < C"]
  expect tab.attribute("What A assumes about C", "readonly") is not none
  tab.click("Agreed: A without C")
  expect tab.is_visible("0 of 2 agreed")
  expect tab.attribute("What A assumes about C", "readonly") is none
}

test "repainting an agreed link of a large loop leaves the list and the rows as they were" {
  tab = open_sketch([
    "............w",
    "m............",
    ".m.......w...",
    "..m..........",
    "...m.........",
    "....m........",
    ".....m.......",
    "......m......",
    ".......m.....",
    "........m....",
    ".........m...",
    "..........m..",
    "...........m.",
  ])
  tab.click("Agreed: A without M")
  tab.click("Agreed: C without J")
  tab.click("Strong")
  click_cell(tab, 2, 9)
  expect cards(tab) == ["A starts without M", "C starts without J"]
  expect tab.texts(css(".strength")) == ["Weak", "Strong"]
  expect tab.is_visible("2 of 2 agreed")
  expect rows(tab).join("") == "ABCDEFGHIJKLM"
}

test "wording is saved as it's typed, and each field's typing is one step to undo" {
  tab = open_sketch([".ww", "s..", "s.."])
  tab.type("What A assumes about B", "Two doors")
  tab.type("What A assumes about C", "One window")
  tab.click("Undo")
  tab.reload()
  expect tab.value("What A assumes about B") == "Two doors"
  expect tab.value("What A assumes about C") == ""
}

test "ruling a link out finds the next weakest, and allowing it again brings its wording back" {
  tab = open_sketch(["..w", "m..", ".s."])
  tab.type("What A assumes about C", "Two doors")
  tab.click("Can't assume: A without C")
  expect cards(tab) == ["B starts without A"] and rows(tab) == ["B", "C", "A"]
  expect tab.is_visible("To assume instead: B without A.")
  expect tab.texts(css(".ruled-out span")) == ["A waits for C"]
  tab.click("Allow again: A without C")
  expect tab.value("What A assumes about C") == "Two doors"
  expect tab.count(css(".ruled-out")) == 0
}

test "a link that's ruled out turns forward, and the caption explains its ring" {
  tab = open_project(projects.dated_house())
  tab.click("Can't assume: Layout without Structure")
  expect rows(tab) == ["Structure", "Layout", "Services", "Survey", "Permit"]
  point_at_link(tab, "Layout", "Structure")
  expect caption(tab)
    == "Layout needs Structure. This weak link flows forward. Its ring means that it can't be assumed."
}

test "a double click rules out only one link" {
  tab = open_sketch(["..w", "m..", ".s."])
  tab.double_click("Can't assume: A without C")
  expect tab.texts(css(".ruled-out span")) == ["A waits for C"]
}

test "a link that was ruled out but still points backward stays in the list, with a warning" {
  tab = open_sketch([".w", "s."])
  tab.click("Can't assume: A without B")
  expect tab.count(css(".alert")) == 0
  tab.click("Can't assume: B without A")
  expect cards(tab) == ["B starts without A"] and tab.has_text(css(".alert"), "no better order")
  expect tab.has_text(css(".toast"), "No order was found")
  expect tab.texts(css(".toast")).count(text => text.contains("instead")) == 1
  expect drawn_links(tab, ".backward") == ["B < A"]
}

test "pointing at a card traces its circle on the grid, in either order" {
  tab = open_sketch([".s.", "..s", "w.."])
  expect tab.count(css(".trace")) == 0
  tab.hover(css(".assumption"))
  expect tab.attribute(css(".trace polygon"), "points") == "0,0 0,1 1,1 1,2 2,2 2,0"
  tab.press("u")
  expect tab.attribute(css(".trace polygon"), "points") == "2,2 2,1 1,1 1,0 0,0 0,2"
}
