// A click or a touch changes only the links that it was aimed at.
import test_tabs { BrowserTab, css, open_tab, wait }
import ./helpers { book, drawn_links, open_booking, open_project, saved_project }
import ./rules/helpers as projects

with test_tabs

// Clicks wherever the pointer was left.
fn click_here(tab: BrowserTab) {
  tab.pointer_down()
  tab.pointer_up()
}

test "a double click on Clear booking paints nothing, but a click there a second later does" {
  set_time_limit(120s)
  tab = open_project(projects.dated_house())
  tab.resize(1440, 900)
  links = drawn_links(tab)
  book(tab, "Survey", "2027-01-18")
  wait(1s)
  open_booking(tab, "Survey")
  tab.hover("Clear booking")
  click_here(tab)
  wait(each(30ms, 120ms, 450ms))
  click_here(tab)
  expect saved_project(tab) == projects.dated_house()
  expect tab.texts(css(".finish")) == ["It finishes on 26 Jan 2027."]

  wait(1s)
  click_here(tab)
  expect drawn_links(tab) == (links + ["Services < Permit"]).sorted()
}

test "a double click on a notice's × paints nothing" {
  tab = open_tab("/")
  tab.resize(900, 800)
  for label in ["Tasks", "Remove Ground report"] { tab.click(label) }
  tab.scroll_by(css(".toast"), 0.0, -5000.0)
  wait(1s)
  project = saved_project(tab)
  expect tab.bounding_box(css(".toast button")).overlaps(tab.bounding_box(css(".board")))
  tab.hover(css(".toast button"))
  for _ in 0..2 {
    click_here(tab)
    wait(120ms)
  }

  expect tab.count(css(".toast")) == 0 and saved_project(tab) == project
}
