// Ways to open the page and use it, and to read the grid back from where things really are on the
// screen. The projects to open are in rules/helpers.tests.
import json
import test_tabs { BoundingBox, BrowserTab, TestFile, css, open_blank_tab, wait }
import ./rules/helpers as projects
import ./rules/project { Cell, Project }

// Opens the page on a project that's pictured as for `sketch`.
pub fn open_sketch(picture: [Str], is_untangled: Bool = true) -> BrowserTab {
  open_project(projects.sketch(picture), is_untangled: is_untangled)
}

pub fn open_project(project: Project, is_untangled: Bool = true) -> BrowserTab {
  tab = open_blank_tab()
  tab.store(:local, "project", json.encode(project))
  tab.store(:local, "untangled", json.encode(is_untangled))
  tab.visit("/")
  tab
}

// Opens the page on a project, and goes to the Schedule tab.
pub fn open_schedule(project: Project) -> BrowserTab {
  tab = open_project(project)
  tab.click("Schedule")
  tab
}

pub fn saved_project(tab: BrowserTab) -> Project {
  json.try_decode<Project>(tab.stored(:local, "project") else "") else panic("nothing is saved")
}

// The point of the board that's in the middle of a cell.
pub fn point_of(tab: BrowserTab, row: Int, column: Int) -> (F64, F64) {
  side = tab.bounding_box(css(".board")).width / F64(tab.count(css(".row-name")))
  ((F64(column) + 0.5) * side, (F64(row) + 0.5) * side)
}

pub fn point_at_cell(tab: BrowserTab, row: Int, column: Int) {
  (x, y) = point_of(tab, row, column)
  tab.point_at(css(".board"), x, y)
}

// Clicks wherever the pointer was left.
pub fn click_here(tab: BrowserTab) {
  tab.pointer_down()
  tab.pointer_up()
}

pub fn click_cell(tab: BrowserTab, row: Int, column: Int) {
  point_at_cell(tab, row, column)
  click_here(tab)
}

// Points at the cell where one task needs another, wherever it is once the rows have come to rest.
pub fn point_at_link(tab: BrowserTab, task: Str, source: Str) {
  wait(1s)
  point_at_cell(tab, place_of(tab, task), place_of(tab, source))
}

pub fn click_link(tab: BrowserTab, task: Str, source: Str) {
  point_at_link(tab, task, source)
  click_here(tab)
}

// Moves the task at this index one down the list. The Tasks tab has to be open.
pub fn move_down(tab: BrowserTab, index: Int) {
  tab.press_in(css(".task-list > li:nth-child({index + 1}) button:not(.icon)"), "space")
  tab.press("down")
  tab.press("space")
}

pub fn cards(tab: BrowserTab) -> List<Text> { tab.texts(css(".assumption h4")) }

pub fn caption(tab: BrowserTab) -> Text { tab.texts(css(".caption p")).join("") }

// Each toast's text, without the button that dismisses it.
pub fn notices(tab: BrowserTab) -> List<Text> {
  tab.texts(css(".toast")).map(it => it.replace(" ×", ""))
}

pub fn choose(tab: BrowserTab, name: Str, contents: [u8]) {
  tab.add_file(name, "text/plain", contents)
  tab.type(css("input[type=file]"), name)
  wait(1s)
}

// These two download the open project.
pub fn project_file(tab: BrowserTab) -> TestFile { download(tab, "Whole project (JSON)") }

pub fn grid_file(tab: BrowserTab) -> TestFile { download(tab, "Just the grid (CSV)") }

fn download(tab: BrowserTab, choice: Str) -> TestFile {
  count = tab.downloads().size
  tab.click("Download")
  tab.click(choice)
  tab.downloads().get(count) else panic("nothing was downloaded")
}

// Downloads the project, starts a blank one in its place, and opens the file, which it returns.
pub fn download_and_reopen(tab: BrowserTab) -> TestFile {
  file = project_file(tab)
  for label in ["New", "Blank project", "Replace"] { tab.click(label) }
  choose(tab, file.name, file.body)
  file
}

pub fn middle(box: BoundingBox) -> (F64, F64) {
  (box.x + box.width / 2.0, box.y + box.height / 2.0)
}

// The names down the side, from top to bottom, once they've finished sliding.
pub fn rows(tab: BrowserTab) -> List<Text> {
  wait(1s)
  sorted_names(tab, css(".row-name span"), box => box.y)
}

// The names along the top, from left to right.
pub fn columns(tab: BrowserTab) -> List<Text> {
  wait(1s)
  sorted_names(tab, css(".column-name span"), box => box.x)
}

fn sorted_names(tab: BrowserTab, target: Str, position: fn(BoundingBox) -> F64) -> List<Text> {
  (names, boxes) = (tab.texts(target), tab.bounding_boxes(target))
  List
    .filled_by(names.size, i => i)
    .sorted_by(i => position(boxes[i]).to_int_clamped(-9999, 9999))
    .map(i => names[i])
}

// The row and the column that a point of the screen is in.
fn spot_of(board: BoundingBox, size: Size, point: (F64, F64)) -> (Int, Int) {
  side = board.width / F64(size)
  row = ((point.1 - board.y) / side).floor().to_int() else panic("the board has no size")
  column = ((point.0 - board.x) / side).floor().to_int() else panic("the board has no size")
  (row, column)
}

// Such as "Roof < Walls" for each mark of this kind, by the names of its row and its column.
pub fn drawn_links(tab: BrowserTab, kind: Str = "") -> List<Text> {
  (side, top, board) = (rows(tab), columns(tab), tab.bounding_box(css(".board")))
  target = css(".link .dot{kind}")
  if tab.count(target) == 0 { return [] }
  tab.bounding_boxes(target)
    .map(box => {
      (row, column) = spot_of(board, side.size, middle(box))
      "{side[row]} < {top[column]}"
    })
    .sorted()
}

// The names of the rows that each of these elements lies across.
pub fn rows_under(tab: BrowserTab, target: Str) -> List<Text> {
  (side, board) = (rows(tab), tab.bounding_box(css(".board")))
  tab.bounding_boxes(target).map(box => {
    (first, _) = spot_of(board, side.size, (box.x, box.y + 4.0))
    (last, _) = spot_of(board, side.size, (box.x, box.y + box.height - 4.0))
    side[first..last + 1].join(", ")
  })
}

// The links that point backward in the order that the grid is drawn in, row by row. This takes only
// the rows' places from the page, and nothing from the plan.
pub fn backward_cells(tab: BrowserTab, project: Project) -> List<Cell> {
  ids = project.tasks.sorted_by(task => place_of(tab, task.name)).map(task => task.id)
  var cells = List<Cell>()
  for row, task in ids {
    for source in ids[row + 1..] {
      if project.links.has(Cell { task, source }) { cells.push(Cell { task, source }) }
    }
  }

  cells
}

fn place_of(tab: BrowserTab, name: Str) -> Int {
  style = tab.attribute("Rename {name}", "style") else panic("the row has no place")
  style.replace("--place:", "").replace(";", "").trim().to_int() else panic("can't read {style}")
}

// Enters the days of the task that has this number, on the Tasks tab.
pub fn give_days(tab: BrowserTab, number: Int, days: Str) {
  tab.click("Tasks")
  tab.type("Days of task {number}", days)
  tab.press("enter")
}

// Opens a task's booking on the Schedule tab, whether or not it has one.
pub fn open_booking(tab: BrowserTab, name: Str) {
  tab.click("Schedule")
  tab.click(css(".book[aria-label$=' {name}']"))
}

pub fn book(tab: BrowserTab, name: Str, date: Str) {
  open_booking(tab, name)
  tab.type("Booked date", date)
  tab.click("Save")
}

// Puts the keys on a date field's year, which follows its month and its day.
pub fn go_to_year(tab: BrowserTab, field: Str) {
  tab.focus(field)
  for _ in 0..2 { tab.press("right") }
}
