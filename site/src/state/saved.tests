import test_tabs { css, open_blank_tab, open_tab, wait }
import ../helpers { click_cell, drawn_links, open_project, open_sketch, rows }
import ../rules/helpers as projects

with test_tabs

test "the links and the choice of order are still there after a reload" {
  tab = open_sketch(["..", ".."])
  click_cell(tab, 0, 1)
  tab.click(css("#as-listed"))
  tab.reload()
  expect rows(tab) == ["A", "B"] and drawn_links(tab) == ["A < B"]
}

test "two tabs keep each other's work, and neither can undo the other's" {
  first = open_sketch(["...", "...", "..."], is_untangled: false)
  second = open_tab("/")
  click_cell(first, 1, 0)
  expect first.is_enabled("Undo")
  click_cell(second, 2, 0)
  expect drawn_links(first) == ["B < A", "C < A"] and first.is_disabled("Undo")
  second.click("Undo")
  expect drawn_links(first) == ["B < A"]
}

test "wording that's typed over on a later visit comes back with Undo" {
  tab = open_sketch([".w", "s."])
  tab.type("What A assumes about B", "Two doors")
  tab.click("Work order")
  wait(10m)
  tab.click("Assumptions")
  tab.type("What A assumes about B", "x")
  tab.click("Undo")
  expect tab.value("What A assumes about B") == "Two doors"
}

test "whatever was left in a field, Undo and Redo each come back to it" {
  tab = open_sketch([".w", "s."])
  (panel, field) = each(
    ("Assumptions", "What A assumes about B"),
    ("Tasks", "Name of task 1"),
    ("Tasks", "Project title"),
  )

  tab.click(panel)
  texts = [tab.value(field), "Two doors", "", "One door"]
  for text in texts[1..] {
    tab.type(field, text)
    tab.click("Strong")
  }

  for text in reverse texts[..3] {
    tab.click("Undo")
    expect tab.value(field) == text
  }

  for text in texts[1..] {
    tab.click("Redo")
    expect tab.value(field) == text
  }
}

test "a letter that's typed and deleted leaves a step only if it has changed the last order" {
  tab = open_sketch(["."])
  for has_last_order in [false, true] {
    for title in ["Sketchy", "Sketch"] { tab.type("Project title", title) }
    expect tab.is_disabled("Undo") == has_last_order
    tab.reload()
  }
}

test "Undo goes back exactly 200 steps" {
  set_time_limit(240s)
  tab = open_project(projects.dated_house())
  for _ in 0..201 { tab.click("Agreed: Layout without Structure") }
  for _ in 0..200 {
    expect tab.is_enabled("Undo")
    tab.click("Undo")
  }

  expect tab.is_disabled("Undo") and tab.is_visible("1 of 2 agreed")
}

test "when the browser can't save, the page says so and goes on working" {
  tab = open_sketch(["...", "...", "..."], is_untangled: false)
  tab.set_storage_full(true)
  click_cell(tab, 1, 0)
  click_cell(tab, 2, 0)
  expect drawn_links(tab) == ["B < A", "C < A"]
  expect tab.screen().contains("save")
}

test "a saved project that's damaged is reported, and its text is kept" {
  tab = open_blank_tab()
  tab.store(:local, "project", `{"title":"Shed"`)
  tab.visit("/")
  expect tab.has_text(css(".alert"), "can't be read")
  tab.type("Project title", "Barn")
  expect tab.count(css(".alert")) == 0 and tab.stored(:local, "project.unread") == `{"title":"Shed"`
}
