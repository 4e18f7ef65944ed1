import test_tabs { BrowserTab, css, open_tab }
import ../helpers { book, go_to_year, open_booking, open_project, open_schedule, saved_project }
import ../rules/helpers as projects

with test_tabs

const out_of_range = "The booked date must be from 2000 to 2099."

// The example of five tasks, with Survey booked for 18 January 2027.
fn open_booked() -> BrowserTab {
  var project = projects.dated_house()
  project.set_booking(5, parse_date("2027-01-18"))
  open_schedule(project)
}

test "a task can be booked only with a schedule and a start date" {
  tab = open_schedule(projects.timed_house())
  expect tab.count(css(".book")) == 0
  tab.type("Start date", "2027-01-09")
  expect tab.count(css(".book")) == 5 and tab.count(css("input[type=date]")) == 1
}

test "a booking changes nothing else, and is one step to undo" {
  tab = open_booked()
  before = saved_project(tab)
  book(tab, "Survey", "2027-02-06")
  var project = copy before
  project.set_booking(5, parse_date("2027-02-06"))
  expect saved_project(tab) == project and tab.count(css("dialog[open]")) == 0
  expect tab.texts(css(".timed"))[4] == "Survey 8 Feb 2027 to 9 Feb 2027, critical (booked)"
  tab.click("Undo")
  expect saved_project(tab) == before and tab.is_disabled("Undo")
}

test "the focus goes back to the task's button, wherever its line has moved" {
  tab = open_booked()
  open_booking(tab, "Survey")
  expect tab.is_focused("Booked date") and tab.value("Booked date") == "2027-01-18"
  tab.type("Booked date", each("2027-01-11", "2027-03-01"))
  tab.press("enter")
  expect tab.is_focused("Change the booking of Survey")
}

test "a date that's out of range gets a message, and changes nothing" {
  tab = open_booked()
  before = saved_project(tab)
  book(tab, "Survey", each("1999-12-31", "2100-01-01", "0027-03-04"))
  expect tab.is_visible(out_of_range) and saved_project(tab) == before
  tab.click("Cancel")
  expect tab.is_disabled("Undo")
  open_booking(tab, "Survey")
  expect tab.value("Booked date") == "2027-01-18" and not tab.is_visible(out_of_range)
}

test "the message shows as the date is typed, and goes when it's mended" {
  tab = open_booked()
  open_booking(tab, "Survey")
  tab.type("Booked date", "2100-01-01")
  expect tab.is_visible(out_of_range)
  tab.type("Booked date", "2099-12-31")
  expect not tab.is_visible(out_of_range)
}

test "a year that's half typed gets its message only at Save, and the dialog stays open" {
  tab = open_booked()
  open_booking(tab, "Survey")
  go_to_year(tab, "Booked date")
  for key in ["2", "0"] {
    tab.press(key)
    expect not tab.is_visible(out_of_range)
  }

  tab.click("Save")
  expect tab.is_visible(out_of_range) and tab.is_visible("Booked date")
  expect saved_project(tab).tasks[4].booking == parse_date("2027-01-18")
}

test "a date that's incomplete, or isn't saved, leaves the booking as it was" {
  tab = open_booked()
  before = saved_project(tab)
  open_booking(tab, "Survey")
  tab.press("backspace")
  tab.click("Save")
  expect tab.is_visible("Booked date") and saved_project(tab) == before
  tab.type("Booked date", "2027-03-01")
  tab.press("escape")
  expect not tab.is_visible("Booked date") and saved_project(tab) == before
}

test "a booking is cleared by its button, or by saving a blank" {
  tab = open_booked()
  if each(true, false) {
    open_booking(tab, "Survey")
    tab.click("Clear booking")
  } else {
    book(tab, "Survey", "")
  }

  expect saved_project(tab) == projects.dated_house()
}

test "a task that isn't ready by its booked day says so on the tab, but not in the summary" {
  tab = open_booked()
  book(tab, "Permit", "2027-01-16")
  expect tab.texts(css(".timed"))[4]
    == "Permit 21 Jan 2027 to 26 Jan 2027, critical (misses its booking of 16 Jan 2027)"
  expect tab.count(css(".book.missed")) == 1 and tab.count(css(".book.met")) == 1
  tab.click("Brief for the client")
  expect tab.texts(css(".summary"))
    == ["5 tasks in 2 stages, with 1 loop broken by 2 assumptions. It finishes on 26 Jan 2027."]
}

test "two tabs keep each other's bookings" {
  first = open_project(projects.dated_house())
  second = open_tab("/")
  open_booking(first, "Survey")
  first.type("Booked date", "2027-01-18")
  book(second, "Permit", "2027-02-06")
  first.click("Save")
  expect second.texts(css(".remark"))[3..] == ["17 days spare (booked)", "critical (booked)"]
  expect first.texts(css(".timed")) == second.texts(css(".timed"))
}

test "if another tab removes the task, its date doesn't go to the one that takes its place" {
  first = open_project(projects.dated_house())
  second = open_tab("/")
  open_booking(first, "Survey")
  expect first.is_visible("Booked date")
  second.click("Tasks")
  second.click("Remove Survey")
  expect not first.is_visible("Booked date")
}

test "the last date of the range needs no sideways scrolling, even on a phone" {
  tab = open_booked()
  book(tab, "Permit", "2000-01-01")
  book(tab, "Survey", "2099-12-31")
  expect tab.texts(css(".finish")) == ["It finishes on 1 Jan 2100."]
  for width in [320, 390, 960, 1440] {
    tab.resize(width, 740)
    expect not tab.overflows_horizontally(css("html, .panel-body, .timed, .scale span"))
    open_booking(tab, "Survey")
    box = tab.bounding_box(css(".booking"))
    expect box.x >= 0.0 and box.x + box.width <= F64(width)
    expect not tab.overflows_horizontally(css(".booking"))
    tab.click("Cancel")
  }
}
