// A click or a touch changes only the links that it was aimed at.
import test_tabs { BrowserTab, becomes_true, css, open_tab, wait }
import ./helpers {
  book, click_cell, click_here, drawn_links, middle, open_booking, open_project, point_of, rows,
  saved_project,
}
import ./rules/helpers as projects

with test_tabs

test "a double click on Clear booking paints nothing, but a click there a second later does" {
  set_time_limit(120s)
  tab = open_project(projects.dated_house())
  tab.resize(1440, 900)
  links = drawn_links(tab)
  book(tab, "Survey", "2027-01-18")
  wait(1s)
  open_booking(tab, "Survey")
  tab.hover("Clear booking")
  click_here(tab)
  wait(each(30ms, 120ms, 450ms))
  click_here(tab)
  expect saved_project(tab) == projects.dated_house()
  expect tab.texts(css(".finish")) == ["It finishes on 26 Jan 2027."]

  wait(1s)
  click_here(tab)
  expect drawn_links(tab) == (links + ["Services < Permit"]).sorted()
}

test "a double click on a notice's × paints nothing" {
  tab = open_tab("/")
  tab.resize(900, 800)
  for label in ["Tasks", "Remove Ground report"] { tab.click(label) }
  tab.scroll_by(css(".toast"), 0.0, -5000.0)
  wait(1s)
  project = saved_project(tab)
  expect tab.bounding_box(css(".toast button")).overlaps(tab.bounding_box(css(".board")))
  tab.hover(css(".toast button"))
  for _ in 0..2 {
    click_here(tab)
    wait(120ms)
  }

  expect tab.count(css(".toast")) == 0 and saved_project(tab) == project
}

// A blank grid that fills a narrow window, so that whatever opens lies over it.
fn open_wide_grid() -> BrowserTab {
  var project = projects.with_days(projects.blank(30), [1])
  project.set_start_date(projects.dated_house().start_date)
  tab = open_project(project, is_untangled: false)
  tab.resize(800, 900)
  tab
}

// Clicks or taps a point of the window, which has to show this target.
fn press_at(tab: BrowserTab, target: Str, point: (F64, F64), is_touch: Bool) {
  box = tab.bounding_box(target)
  if is_touch {
    tab.finger_down(target, point.0 - box.x, point.1 - box.y)
    tab.finger_up()
  } else {
    tab.point_at(target, point.0 - box.x, point.1 - box.y)
    click_here(tab)
  }
}

type Cover = booking | question | help | menu | notice

// Opens something over the grid, and returns the target that closes it.
fn open_cover(tab: BrowserTab, cover: Cover) -> Text {
  match cover {
    :booking => {
      open_booking(tab, "Task 1")
      tab.scroll_by(css(".booking"), 0.0, -5000.0)
      "Save"
    }
    :question => {
      for label in ["New", "Blank project"] { tab.click(label) }
      "Cancel"
    }
    :help => {
      tab.click("How it works")
      "Close"
    }
    :menu => {
      tab.click("Download")
      css(".floating-backdrop")
    }
    :notice => {
      for label in ["Tasks", "Remove Task 30"] { tab.click(label) }
      tab.scroll_by(css(".toast"), 0.0, -5000.0)
      css(".toast button")
    }
  }
}

test "whatever a press closes, a second one there paints nothing until half a second is up" {
  set_time_limit(240s)
  (cover, is_touch) = (each(Cover.all), each(false, true))
  tab = open_wide_grid()
  closer = open_cover(tab, cover)
  wait(1s)
  (x, y) = middle(tab.bounding_box(closer))
  press_at(tab, closer, (x, y), is_touch)
  project = saved_project(tab)

  // A hand doesn't come down twice on the same pixel.
  for (gap, links) in [(30ms, 0), (400ms, 0), (120ms, 1)] {
    wait(gap)
    press_at(tab, css(".board"), (x + 9.0, y - 9.0), is_touch)
    expect saved_project(tab).links.size == project.links.size + links
  }
}

test "nor does one that follows a choice in one of the browser's own pickers" {
  tab = open_project(projects.blank(4), is_untangled: false)
  tab.add_file("empty.csv", "text/csv", [])
  tab.type(css("input[type=file]"), "empty.csv")
  click_cell(tab, 1, 0)
  expect drawn_links(tab) == []
  click_cell(tab, 1, 0)
  expect drawn_links(tab) == ["Task 2 < Task 1"]
}

test "quick clicks in the grid count, and so does one just after a brush, a name or a typed date" {
  tab = open_project(projects.blank(4), is_untangled: false)
  tab.click("Schedule")
  tab.type("Start date", "2027-01-09")
  tab.click("Strong")
  click_cell(tab, 1, 0)
  tab.click("Rename Task 3")
  for column in [0, 1, 3, 3] { click_cell(tab, 2, column) }
  expect drawn_links(tab, ".strong") == ["Task 2 < Task 1", "Task 3 < Task 1", "Task 3 < Task 2"]
}

// A test's finger can't leave the page coasting, so this touches it just after it has moved.
test "a touch that stops a flick of the library paints nothing, but a tap a second later does" {
  tab = open_tab("/")
  tab.resize(390, 844)
  (links, board) = (drawn_links(tab), tab.bounding_box(css(".board")))
  tab.finger_down(css(".board"), 250.0 - board.x, 600.0 - board.y)
  tab.finger_move(css(".board"), 250.0 - board.x, 450.0 - board.y)
  tab.finger_up()
  wait(each(50ms, 100ms))
  press_at(tab, css(".board"), (250.0, 200.0), true)
  expect drawn_links(tab) == links and tab.is_disabled("Undo")

  press_at(tab, css(".board"), (250.0, 200.0), true)
  expect drawn_links(tab) != links
}

test "a tap that slips across a line paints only where it landed, but a mouse's drag paints both" {
  tab = open_project(projects.dated_house())
  tab.resize(390, 844)
  links = drawn_links(tab)
  row = rows(tab).find("Survey") else panic("it's in the house")
  (left, y) = point_of(tab, row, 0)
  (right, _) = point_of(tab, row, 1)
  tab.finger_down(css(".board"), (left + right) / 2.0 - 1.0, y)
  tab.finger_move(css(".board"), (left + right) / 2.0 + 1.0, y)
  tab.finger_up()
  expect drawn_links(tab) == (links + ["Survey < Layout"]).sorted()

  tab.click("Undo")
  wait(1s)
  tab.point_at(css(".board"), left, y)
  tab.pointer_down()
  tab.point_at(css(".board"), right, y)
  tab.pointer_up()
  expect drawn_links(tab) == (links + ["Survey < Layout", "Survey < Structure"]).sorted()
}

test "however the page or the grid was scrolled, a touch paints only once it has been still" {
  set_time_limit(240s)
  (is_wheel, (width, height), (right, down)) =
    (each(false, true), each((390, 844), (1280, 800)), each((0.0, 90.0), (90.0, 0.0)))

  // On the phone, this grid scrolls sideways and the page scrolls down.
  tab = open_project(projects.blank(if width == 390 { 20 } else { 40 }), is_untangled: false)
  tab.resize(width, height)
  before = tab.bounding_box(css(".board"))
  if is_wheel {
    tab.scroll_by(css(".sheet"), right, down)
  } else {
    tab.finger_down(css(".sheet"), 330.0, 300.0)
    tab.finger_move(css(".sheet"), 330.0 - right, 300.0 - down)
    tab.finger_up()
  }

  expect becomes_true(1s, () => tab.bounding_box(css(".board")) != before)
  for (gap, links) in [(0ms, 0), (150ms, 0), (250ms, 1)] {
    wait(gap)
    press_at(tab, css(".sheet"), (200.0, 550.0), true)
    expect saved_project(tab).links.size == links
  }
}

test "whichever way a click or a tap slips, it paints or clears just the cell where it landed" {
  set_time_limit(120s)
  (is_touch, slip) = each((false, 3.0), (true, 8.0))
  tab = open_project(projects.blank(5), is_untangled: false)
  (x, y) = point_of(tab, 3, 1)
  to_edge = point_of(tab, 0, 0).0 - 1.0
  for turn, (right, down) in [(1.0, 0.0), (-1.0, 0.0), (0.0, 1.0), (0.0, -1.0), (-1.0, 1.0)] {
    from = (x + right * to_edge, y + down * to_edge)
    to = (from.0 + right * slip, from.1 + down * slip)
    if is_touch {
      tab.finger_down(css(".board"), from.0, from.1)
      tab.finger_move(css(".board"), to.0, to.1)
      tab.finger_up()
    } else {
      tab.point_at(css(".board"), from.0, from.1)
      tab.pointer_down()
      tab.point_at(css(".board"), to.0, to.1)
      tab.pointer_up()
    }

    expect drawn_links(tab) == if turn % 2 == 0 { ["Task 4 < Task 2"] } else { [] }
  }
}
