import test_tabs { BrowserTab, css }
import ../helpers { click_link, open_project, open_schedule }
import ../rules/helpers as projects
import ../rules/project { Project }

with test_tabs

test "without a schedule, the tab says where to enter days" {
  tab = open_schedule(each(Project(), projects.house()))
  expect tab.has_text(css("aside"), "working days on the Tasks tab")
  expect tab.count(css(".timed, .finish")) == 0
}

test "the tab has the finish, and each task's loop, days, spare days and checks, by first day" {
  tab = open_schedule(projects.with_days(projects.house(), [3, 5, 2, 4, 0]))
  expect tab.texts(css(".finish")) == ["It finishes on day 12."]
  expect tab.texts(css(".timed")) == [
    "Layout Loop A day 1 to day 3, critical",
    "Survey day 1 to day 1, 11 days spare (no estimate)",
    "Structure Loop A day 4 to day 8, critical After day 8, check what Layout assumed.",
    "Services Loop A day 4 to day 5, 3 days spare After day 5, check what Layout assumed.",
    "Permit day 9 to day 12, critical",
  ]
}

// How many days of the scale lie before the left and the right edge of each of these elements.
fn edges(tab: BrowserTab, target: Str, days: F64) -> List<(F64, F64)> {
  scale = tab.bounding_box(css(".scale"))
  day = scale.width / days
  tab.bounding_boxes(css(target))
    .map(box => (((box.x - scale.x) / day).round(), ((box.x + box.width - scale.x) / day).round()))
}

test "the bars, the spare days and the checks lie where the scale says" {
  tab = open_schedule(projects.timed_house())
  expect tab.texts(css(".scale span")) == ["day 1", "day 4", "day 7", "day 10"]
  expect edges(tab, ".scale span", 12.0) == [(0.0, 3.0), (3.0, 6.0), (6.0, 9.0), (9.0, 12.0)]
  expect edges(tab, ".track .bar", 12.0)
    == [(0.0, 3.0), (0.0, 2.0), (3.0, 8.0), (3.0, 5.0), (8.0, 12.0)]
  expect edges(tab, ".track .spare", 12.0) == [(2.0, 12.0), (5.0, 8.0)]
  expect edges(tab, ".track .check", 12.0) == [(8.0, 8.0), (5.0, 5.0)]

  // The critical ones are thicker.
  heights = tab.bounding_boxes(css(".track .bar")).map(box => box.height)
  expect heights.map(height => height > heights[1] + 2.0) == [true, false, true, false, true]
}

test "the bars follow the painting" {
  tab = open_schedule(projects.timed_house())
  click_link(tab, "Survey", "Permit")
  expect tab.texts(css(".timed"))[4] == "Survey day 13 to day 14, critical"
}

test "the longest project needs no sideways scrolling, and its labels don't overlap" {
  set_time_limit(120s)
  var project = projects.longest()
  project.rename_task(1, "Long".repeat(40))
  tab = open_schedule(project)
  (start, finish) = each(("", "day 79,920"), ("2027-01-11", "12 May 2333"))
  tab.type("Start date", start)
  expect tab.texts(css(".finish")) == ["It finishes on {finish}."]
  expect tab.count(css(".timed.critical")) == 80
  for width in [320, 390, 960, 1440] {
    tab.resize(width, 740)
    expect not tab.overflows_horizontally(css("html, .panel-tabs, .panel-body, .scale span"))
    labels = tab.bounding_boxes(css(".scale span"))
    expect labels.size == 4
    for i in 1..4 {
      expect labels[i - 1].x + labels[i - 1].width <= labels[i].x + 0.1
    }
  }
}
