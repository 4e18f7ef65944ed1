import test_tabs { BrowserTab, css }
import ../helpers { caption, click_cell, drawn_links, open_sketch, point_at_cell, rows, rows_under }

with test_tabs

test "the caption says what the cell under the pointer means" {
  tab = open_sketch([".w.", "s..", "m.."])
  point_at_cell(tab, 0, 1)
  expect caption(tab) == "A needs B. This weak link points backward."
  expect rows_under(tab, css(".cursor")) == ["A"]
  point_at_cell(tab, 2, 0)
  expect caption(tab) == "C needs A. This medium link flows forward."
  point_at_cell(tab, 2, 1)
  expect caption(tab) == "C has no link to B."
  point_at_cell(tab, 0, 0)
  expect caption(tab) == "A needs 1 task, and feeds 2. It's in loop A."
  tab.hover("Weak")
  expect caption(tab).starts_with("Click or drag")
}

test "the keys paint, and the cursor follows its link when the rows move" {
  tab = open_sketch(["...", "...", "..."])
  tab.press_in(css(".board"), "3")
  for key in ["down", "up", "up", "right", "right", "right", "space"] { tab.press(key) }
  expect rows(tab) == ["B", "C", "A"]
  expect caption(tab) == "A needs C. This strong link flows forward."
  tab.press("u")
  expect caption(tab) == "A needs C. This strong link points backward."
  tab.press("enter")
  expect drawn_links(tab) == []
  tab.press("ctrl+z")
  expect drawn_links(tab, ".strong") == ["A < C"]
}

test "the left arrow steps back, and the keys redo what they've undone" {
  tab = open_sketch(["...", "...", "..."], is_untangled: false)
  tab.press_in(css(".board"), "down")
  for key in ["down", "down", "right", "right", "left", "space", "ctrl+z"] { tab.press(key) }
  expect drawn_links(tab) == []
  tab.press("ctrl+shift+z")
  expect drawn_links(tab) == ["C < B"]
}

test "Escape, or a change of order, drops a stroke that's under way" {
  tab = open_sketch(["...", "...", "..."])
  point_at_cell(tab, 2, 0)
  tab.pointer_down()
  point_at_cell(tab, 2, 1)
  tab.press(each("escape", "u"))
  tab.pointer_up()
  expect drawn_links(tab) == []
}

test "Space doesn't erase the assumption whose card the pointer happens to be on" {
  tab = open_sketch([".m.", "s..", "..."])
  tab.type("What A assumes about B", "Two doors")
  tab.click("Agreed: A without B")
  click_cell(tab, 2, 0)
  tab.hover(css(".assumption"))
  tab.press("space")
  expect drawn_links(tab) == ["A < B", "B < A", "C < A"]
  expect tab.value("What A assumes about B") == "Two doors"
}

test "wherever the pointer goes in the panel, the keys paint the cell that the arrows chose" {
  set_time_limit(120s)
  tab = open_sketch([".w.", "s..", "..."], is_untangled: false)
  (panel, target) = each(("Assumptions", ".assumption"), ("Work order", ".loop .step:last-child"))
  tab.click(panel)
  tab.focus(css(".board"))
  interrupted = each(0..4)
  for at, key in ["down", "down", "down", "space"] {
    if at == interrupted { tab.hover(css(target)) }
    tab.press(key)
  }

  expect caption(tab) == "C needs A. This medium link flows forward."
  expect drawn_links(tab, ".medium") == ["C < A"] and tab.count(css(".link")) == 3
}

test "the help opens and closes" {
  tab = open_sketch(["..", ".."])
  tab.press("?")
  expect tab.is_visible("Switch the grid's order")
  tab.click("Close")
  expect not tab.is_visible("Switch the grid's order")
}
