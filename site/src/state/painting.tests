import test_tabs { BrowserTab, css, open_tab, wait }
import ../helpers {
  click_cell, click_link, drawn_links, notices, open_project, open_sketch, point_at_cell,
  point_at_link, point_of, rows, rows_under, saved_project,
}
import ../rules/helpers as projects
import ../rules/project { Answer, Link, Project, Strength }

with test_tabs

test "a click paints a cell, another brush repaints it, and the same brush clears it" {
  tab = open_sketch(["...", "...", "..."])
  click_cell(tab, 2, 0)
  expect drawn_links(tab, ".medium") == ["C < A"]
  tab.click("Strong")
  click_cell(tab, 2, 0)
  expect drawn_links(tab, ".strong") == ["C < A"]
  click_cell(tab, 2, 0)
  expect drawn_links(tab) == []
}

test "the number keys choose the brush, and a right click paints nothing" {
  house = projects.dated_house()
  tab = open_project(house)
  for (key, strength) in [("1", Strength.weak), ("2", Strength.medium)] {
    tab.press(key)
    click_link(tab, "Survey", "Layout")
    expect saved_project(tab).links.get(house.cell(4, 0)) == Link { strength }
  }

  tab.press("0")
  click_link(tab, "Survey", "Layout")
  expect saved_project(tab).links == house.links

  tab.click("Medium")
  point_at_link(tab, "Survey", "Layout")
  tab.right_click(css(".board"))
  expect saved_project(tab).links == house.links
  click_link(tab, "Survey", "Layout")
  expect saved_project(tab).links.size == 6
}

test "a click in the untangled grid paints the tasks that are shown there" {
  tab = open_sketch([".s.", "..s", "..."])
  expect rows(tab) == ["C", "B", "A"]
  tab.click("Weak")
  click_cell(tab, 0, 2)
  expect drawn_links(tab, ".weak.backward") == ["C < A"]
  expect rows_under(tab, css(".box")) == ["C, B, A"]
}

test "the diagonal can't be painted, and trying leaves nothing to undo" {
  tab = open_sketch(["..", ".."])
  click_cell(tab, 1, 1)
  expect drawn_links(tab) == [] and tab.is_disabled("Undo")
}

test "a quick stroke off the edge fills each cell on its way, and the rows move only at its end" {
  tab = open_sketch(["....", "....", "....", "...."])
  point_at_cell(tab, 1, 0)
  tab.pointer_down()
  point_at_cell(tab, 1, 5)
  expect rows(tab) == ["A", "B", "C", "D"] and tab.count(css(".wet")) == 3
  tab.pointer_up()
  expect rows(tab) == ["A", "C", "D", "B"] and tab.count(css(".wet")) == 0
  expect drawn_links(tab) == ["B < A", "B < C", "B < D"]

  tab.click("Undo")
  expect drawn_links(tab) == [] and tab.is_disabled("Undo")
  tab.click("Redo")
  expect drawn_links(tab).size == 3 and tab.is_disabled("Redo")
}

test "the eraser clears only what it crosses" {
  tab = open_sketch(["...", "w..", "sm."])
  tab.click("Erase")
  point_at_cell(tab, 2, 0)
  tab.pointer_down()
  point_at_cell(tab, 2, 1)
  tab.pointer_up()
  expect drawn_links(tab) == ["B < A"]
}

test "a stroke paints the tasks that it crossed, though another tab removes one on the way" {
  tab = open_sketch(["....", "....", "....", "...."], is_untangled: false)
  other = open_tab("/")
  point_at_cell(tab, 3, 0)
  tab.pointer_down()
  point_at_cell(tab, 3, 2)
  other.click("Tasks")
  other.click("Remove B")
  expect rows(tab) == ["A", "C", "D"]
  tab.pointer_up()
  expect drawn_links(tab) == ["D < A", "D < C"]
}

test "a tap paints, but a touch that's interrupted doesn't" {
  tab = open_sketch(["..", ".."])
  (x, y) = point_of(tab, 1, 0)
  tab.finger_down(css(".board"), x, y)
  tab.cancel_touch()
  expect drawn_links(tab) == [] and tab.count(css(".wet")) == 0
  tab.finger_down(css(".board"), x, y)
  tab.finger_up()
  expect drawn_links(tab) == ["B < A"]
}

test "a double click paints no other link, though its first click moves the rows" {
  tab = open_sketch(["...", "...", "..."])
  point_at_cell(tab, 0, 1)
  tab.double_click(css(".board"))
  expect drawn_links(tab) == ["A < B"]
}

type Mover = click | key | switch_order | there_and_back | answer | removal | other_tab

test "whatever moves the rows, a press paints nothing until they rest, and then what's shown" {
  set_time_limit(120s)
  tab = open_sketch([".w..", "s...", "...m", "...."])
  match each(Mover.all) {
    :click => click_cell(tab, 0, 2)
    :key => for key in ["down", "right", "right", "space"] { tab.press_in(css(".board"), key) }
    :switch_order => tab.press("u")
    :there_and_back => {
      tab.press("u")
      wait(600ms)
      tab.press("u")
    }
    :answer => tab.click("Can't assume: A without B")
    :removal => {
      tab.click("Tasks")
      tab.click("Remove A")
    }
    :other_tab => open_tab("/").click("Can't assume: A without B")
  }

  var project = saved_project(tab)
  for _ in 0..2 {
    click_cell(tab, 2, 0)
    expect saved_project(tab) == project
    wait(600ms)
  }

  shown =
    rows(tab).map(name => project.tasks.find_where(it => it.name == name) else panic("{name}"))
  click_cell(tab, 2, 0)
  projects.make_edit(edit project, it => it.paint(it.cell(shown[2], shown[0]), :medium))
  expect saved_project(tab) == project
}

test "a stroke that runs on into the panel paints none of the columns that are out of sight" {
  tab = open_project(projects.blank(50), is_untangled: false)
  tab.point_at(css(".sheet"), 800.0, 160.0)
  tab.pointer_down()
  tab.point_at(css("aside"), 150.0, 204.0)
  tab.pointer_up()
  expect saved_project(tab).links.keys().map(cell => cell.source) == [29, 30, 31]
}

test "a stroke off any side of a scrolled grid paints just the cells on its way that can be seen" {
  set_time_limit(120s)
  var project = projects.blank(50)
  tab = open_project(project, is_untangled: false)
  tab.scroll_by(css(".sheet"), 200.0, 300.0)
  wait(1s)
  (down, right) = each((0, 1), (0, -1), (1, 0), (-1, 0), (-1, -1))
  [sheet, corner, board] = [".sheet", ".corner", ".board"].map(it => tab.bounding_box(css(it)))
    else panic("there are three")
  side = board.width / 50.0
  var seen = List<(Int, Int)>()
  for step in 0..=19 {
    (row, column) = (26 + down * min(step, 14), 24 + right * step)
    (x, y) = (board.x + (F64(column) + 0.5) * side, board.y + (F64(row) + 0.5) * side)
    if corner.x + corner.width < x < sheet.x + sheet.width
        and corner.y + corner.height < y < sheet.y + sheet.height {
      seen.push((row, column))
    }

    tab.point_at(css(".sheet"), x - sheet.x, y - sheet.y)
    if step == 0 { tab.pointer_down() }
  }

  tab.pointer_up()
  projects.make_edit(edit project, it => {
    for (row, column) in seen { it.paint(it.cell(row, column), :medium) }
  })

  expect saved_project(tab) == project
}

// A needs B, with wording, and C, which is ruled out, and D, with neither.
fn noted_links() -> Project {
  var project = projects.sketch([".www", "....", "....", "...."])
  project.set_wording(project.cell(0, 1), "Two doors")
  project.set_answer(project.cell(0, 2), :refused)
  project
}

test "a drag that clears wording and answers says so once, and Undo brings them back" {
  tab = open_project(noted_links(), is_untangled: false)
  tab.click("Erase")
  point_at_cell(tab, 0, 1)
  tab.pointer_down()
  point_at_cell(tab, 0, 3)
  point_at_cell(tab, 0, 1)
  expect notices(tab) == []
  tab.pointer_up()
  expect drawn_links(tab) == []
  expect notices(tab) == ["Cleared 2 links with wording or an answer. Undo brings them back."]
  tab.click("Undo")
  expect saved_project(tab) == noted_links()
}

test "clearing a plain link shows no notice, and nor does repainting one that has wording" {
  tab = open_project(noted_links(), is_untangled: false)
  tab.click("Erase")
  click_cell(tab, 0, 3)
  tab.click("Strong")
  click_cell(tab, 0, 1)
  expect drawn_links(tab) == ["A < B", "A < C"] and drawn_links(tab, ".strong") == ["A < B"]
  expect notices(tab) == []
}

test "a click or a key says that it cleared notes, and the link is blank when it's painted again" {
  var project = projects.sketch([".m", ".."])
  cell = project.cell(0, 1)
  (answer, wording, has_notes) =
    each((Answer.agreed, "", true), (Answer.open, "Two doors", true), (Answer.open, " \n", false))

  project.set_answer(cell, answer)
  project.set_wording(cell, wording)
  tab = open_project(project, is_untangled: false)
  if each(true, false) {
    click_cell(tab, 0, 1)
  } else {
    for key in ["down", "right", "space"] { tab.press_in(css(".board"), key) }
  }

  notice = "Cleared 1 link with wording or an answer. Undo brings it back."
  expect notices(tab) == if has_notes { [notice] } else { [] }
  click_cell(tab, 0, 1)
  expect saved_project(tab).links.get(cell) == Link { strength: :medium }
}
