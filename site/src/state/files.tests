import json
import test_tabs { BrowserTab, TestFile, css, open_tab }
import ../helpers {
  choose, drawn_links, grid_file, open_project, open_sketch, project_file, saved_project,
}
import ../rules/helpers as projects

with test_tabs

test "an untouched example is replaced without a question" {
  tab = open_tab("/")
  tab.click("New")
  tab.click("Example: Electric cargo bike")
  expect tab.value("Project title") == "Electric cargo bike" and tab.count(css(".row-name")) == 12
  tab.click("New")
  tab.click("Blank project")
  expect tab.count(css(".row-name")) == 0 and tab.is_focused("New tasks")
}

test "a blank project starts As listed, and an example Untangled" {
  tab = open_project(projects.dated_house())
  for label in ["New", "Blank project", "Replace"] { tab.click(label) }
  expect tab.attribute(css("#as-listed"), "aria-pressed") == "true"
  for label in ["New", "Example: Electric cargo bike", "Brief for the client"] { tab.click(label) }
  expect tab.attribute(css("#untangled"), "aria-pressed") == "true"
  expect tab.texts(css(".summary"))
    == ["12 tasks in 4 stages, with 2 loops broken by 4 assumptions. It finishes on day 89."]
}

test "an example that has been given other days or a start date is one's own work" {
  tab = open_tab("/")
  (panel, field, text) =
    each(("Tasks", "Days of task 1", "77"), ("Schedule", "Start date", "2027-01-09"))
  tab.click(panel)
  tab.type(field, text)
  tab.click("New")
  tab.click("Blank project")
  expect tab.is_visible("Replace the open project?")
}

test "one's own work is replaced only on a yes, and Undo brings it back" {
  tab = open_sketch([".s", "w."])
  for answer in ["Cancel", "Replace"] {
    expect tab.count(css(".link")) == 2
    tab.click("New")
    tab.click("Blank project")
    tab.click(answer)
  }

  expect tab.count(css(".link")) == 0 and tab.is_focused("New tasks")
  tab.click("Undo")
  expect tab.count(css(".link")) == 2
}

// Opens a file in another browser, which has never seen the project.
fn open_elsewhere(file: TestFile) -> BrowserTab {
  tab = open_tab("/", browser: "client")
  choose(tab, file.name, file.body)
  tab
}

test "a downloaded project opens in another browser, with its assumptions" {
  tab = open_sketch([".s", "w."])
  tab.type("What B assumes about A", "Two doors")
  tab.click("Agreed: B without A")
  file = project_file(tab)
  expect file.name == "Sketch.json"

  other = open_elsewhere(file)
  expect other.value("What B assumes about A") == "Two doors" and other.is_visible("1 of 1 agreed")
}

test "with only spaces for a title, the brief and the downloads are untitled" {
  tab = open_project(projects.dated_house())
  tab.type("Project title", "  ")
  expect project_file(tab).name == "Untitled project.json"
  expect grid_file(tab).name == "Untitled project.csv"
  tab.click("Brief for the client")
  expect tab.texts(css(".brief h2")) == ["Untitled project"]
}

test "the grid is downloaded in the order that's shown, and opens with the same links" {
  tab = open_sketch([".s", ".."])
  file = grid_file(tab)
  expect file.text().ends_with("Sketch,B,A\r\nB,,\r\nA,3,\r\n")

  other = open_elsewhere(file)
  expect drawn_links(other, ".strong") == ["A < B"]
}

test "a downloaded grid opens again, even if its title begins as a project file does" {
  tab = open_sketch([".s", ".."])
  tab.type("Project title", "\{Client} fit-out")
  other = open_elsewhere(grid_file(tab))
  expect other.value("Project title") == "\{Client} fit-out"
  expect other.count(css(".link .strong")) == 1
}

test "so does one that a spreadsheet has saved again, without the quotes round that title" {
  tab = open_tab("/")
  choose(tab, "grid.csv", "\u{feff}\{Client} fit-out,A,B\r\nA,,3\r\nB,,\r\n".bytes)
  expect tab.value("Project title") == "\{Client} fit-out"
}

test "a good file of either kind opens, whatever it's called and however it begins" {
  var project = projects.sketch([".s", ".."])
  project.title = each("Shed", "\{}", "[Draft]", "null")
  text = each("{project.title};A;B\nA;;3\nB;;", json.encode(project))
  tab = open_tab("/")
  choose(tab, "file.txt", "{each("", "\u{feff}\n")}{text}".bytes)
  expect tab.count(css(".toast")) == 0 and saved_project(tab) == project
}

test "a file that can't be read is explained, and changes nothing" {
  tab = open_tab("/")
  choose(tab, "other.json", `{"name": "something else"}`.bytes)
  expect tab.has_text(css(".toast"), "other.json wasn't opened. It isn't a project file")
  choose(tab, "grid.xlsx", [0x50, 0x4b, 0xff, 0xfe])
  expect tab.has_text(css(".toast"), "a CSV file in UTF-8")
  choose(tab, "grid.csv", ",A,B\nA,,9\nB,,".bytes)
  expect tab.has_text(css(".toast"), "The row “A” has “9”")
  choose(tab, "huge.csv", ",A\nA,\n".pad_end(5_000_001).bytes)
  expect tab.has_text(css(".toast"), "huge.csv wasn't opened. It's too large.")
  expect tab.value("Project title") == "Lakeside library" and tab.is_disabled("Undo")
}
