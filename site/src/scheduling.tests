// What days and bookings do to the cards, the work order and the brief.
import test_tabs { BrowserTab, css, open_tab }
import ./helpers {
  book, choose, click_link, download_and_reopen, give_days, grid_file, move_down, open_booking,
  open_project,
}
import ./rules/helpers as projects

with test_tabs

// Layout, Structure, Services, Permit and Survey, from an older file.
fn open_house() -> BrowserTab {
  tab = open_tab("/")
  file = `{"title":"House","tasks":[{"id":1,"name":"Layout"},{"id":2,"name":"Structure"},`
    + `{"id":3,"name":"Services"},{"id":4,"name":"Permit"},{"id":5,"name":"Survey"}],"links":[`
    + `[{"task":1,"source":2},{"strength":"weak"}],[{"task":1,"source":3},{"strength":"weak"}],`
    + `[{"task":2,"source":1},{"strength":"strong"}],[{"task":3,"source":1},{"strength":"strong"}],`
    + `[{"task":4,"source":3},{"strength":"strong"}]]}`
  choose(tab, "house.json", file.bytes)
  tab
}

fn enter_days(tab: BrowserTab) {
  for index, days in ["3", "5", "2", "4", "2"] { give_days(tab, index + 1, days) }
}

data ShownBrief { summary: Text, risks: List<Text>, schedule: List<Text>, whole: Text }

fn read_brief(tab: BrowserTab) -> ShownBrief {
  tab.click("Brief for the client")
  shown = ShownBrief {
    summary: tab.texts(css(".summary"))[0],
    risks: tab.texts(css(".brief ol .muted")),
    schedule: tab.texts(css(".schedule-lines li")),
    whole: tab.texts(css(".brief article"))[0],
  }

  tab.click("Close")
  shown
}

test "once the days are entered, the brief gives the finish and each task's days" {
  tab = open_house()
  before = read_brief(tab)
  expect before.summary == "5 tasks in 2 stages, with 1 loop broken by 2 assumptions."
  expect before.risks[0] == "If it's wrong, revisit Layout, Structure."
  expect not before.whole.contains("Schedule")

  enter_days(tab)
  after = read_brief(tab)
  expect after.summary
    == "5 tasks in 2 stages, with 1 loop broken by 2 assumptions. It finishes on day 12."
  expect after.schedule == [
    "Layout: day 1 to day 3, critical",
    "Survey: day 1 to day 2, 10 days spare",
    "Structure: day 4 to day 8, critical",
    "Services: day 4 to day 5, 3 days spare",
    "Permit: day 9 to day 12, critical",
  ]
}

// What the cards say of each assumption, which the brief has to say too.
fn risks(tab: BrowserTab) -> List<Text> {
  tab.click("Assumptions")
  on_cards = tab.texts(css(".risk"))
  expect read_brief(tab).risks == on_cards
  on_cards
}

test "each assumption says when it's needed and checked, and what it risks" {
  tab = open_house()
  enter_days(tab)
  expect risks(tab) == [
    "Needed on day 1, and checked after day 8. If it's wrong, revisit Layout, Structure, Services. That's up to 10 days of work, and 8 days of delay.",
    "Needed on day 1, and checked after day 5. If it's wrong, revisit Layout, Structure, Services. That's up to 7 days of work, and 5 days of delay.",
  ]
}

test "a task is at risk only if it has started by the check" {
  tab = open_house()
  enter_days(tab)
  tab.click("Strong")
  click_link(tab, "Structure", "Survey")
  give_days(tab, 5, "4")
  lines = read_brief(tab).schedule
  expect lines.any(line => line.starts_with("Layout: day 1 to"))
  expect lines.any(line => line.starts_with("Structure: day 5 to day 9,"))
  expect risks(tab)[1].ends_with(
    "revisit Layout, Structure, Services. That's up to 6 days of work, and 4 days of delay."
  )

  give_days(tab, 5, "5")
  expect risks(tab)[1]
    .ends_with("revisit Layout, Services. That's up to 5 days of work, and 3 days of delay.")

  expect read_brief(tab).summary.ends_with(" It finishes on day 14.")
}

test "a long task that nothing needs gives all the others spare days" {
  tab = open_house()
  enter_days(tab)
  give_days(tab, 5, "18")
  shown = read_brief(tab)
  expect shown.summary.ends_with(" It finishes on day 18.")
  expect shown.schedule == [
    "Layout: day 1 to day 3, 6 days spare",
    "Survey: day 1 to day 18, critical",
    "Structure: day 4 to day 8, 6 days spare",
    "Services: day 4 to day 5, 9 days spare",
    "Permit: day 9 to day 12, 6 days spare",
  ]

  expect risks(tab)[0].ends_with(", and 2 days of delay.")
  expect risks(tab)[1].ends_with(", and 0 days of delay.")
  give_days(tab, 5, "16")
  expect risks(tab)[1].ends_with(", and 1 day of delay.")
}

test "a blank counts as one day, and with every task blank the brief is as it was" {
  tab = open_house()
  before = read_brief(tab)
  enter_days(tab)
  give_days(tab, 2, "")
  shown = read_brief(tab)
  expect shown.schedule[2] == "Structure: day 4 to day 4, 1 day spare (no estimate)"
  expect shown.summary.ends_with(" It finishes on day 9.")
  for wrong in ["0", "1000", "2.5", "-3"] {
    give_days(tab, 1, wrong)
    expect tab.is_visible("Days must be a whole number from 1 to 999.")
    expect tab.value("Days of task 1") == "3" and read_brief(tab) == shown
  }

  for number in 1..=5 { give_days(tab, number, "") }
  expect read_brief(tab) == before
}

test "with a schedule, the work order's note says to follow it" {
  note = "Start each task as the schedule says, and check each assumption as soon as the task that it's about is done."
  tab = open_project(projects.timed_house())
  tab.click("Work order")
  expect tab.is_visible(note) and read_brief(tab).whole.contains(note)
}

test "the copied brief ends with the schedule, where tasks that share a name have their numbers" {
  var project = projects.with_days(projects.sketch(["..", "s."]), [999, 2])
  project.rename_task(2, "A")
  _ = project.add_task("C")
  tab = open_project(project)
  tab.click("Brief for the client")
  tab.click("Copy as text")
  expect tab.copied() == """
    Sketch
    3 tasks in 2 stages, with no loops and nothing to assume. It finishes on day 1,001.

    WORK ORDER
    Start each task as the schedule says, and check each assumption as soon as the task that it's about is done.

    Stage 1
    - A (1)
    - C

    Stage 2
    - A (2)

    SCHEDULE
    - A (1): day 1 to day 999, critical
    - C: day 1 to day 1, 1,000 days spare (no estimate)
    - A (2): day 1,000 to day 1,001, critical

    """
}

fn start_on(tab: BrowserTab, date: Str) {
  tab.click("Schedule")
  tab.type("Start date", date)
}

test "with a start date, each day reads as a date, until it's cleared" {
  tab = open_house()
  enter_days(tab)
  undated = read_brief(tab)
  start_on(tab, "2027-01-09")
  dated = read_brief(tab)
  expect dated.summary.ends_with(" It finishes on 26 Jan 2027.")
  expect dated.schedule[2] == "Structure: 14 Jan 2027 to 20 Jan 2027, critical"
  expect risks(tab)[1].starts_with("Needed on 11 Jan 2027, and checked after 15 Jan 2027.")
  expect undated.whole.contains("day 1") and not dated.whole.contains("day ")
  start_on(tab, "")
  expect read_brief(tab) == undated
}

test "a start date makes no schedule by itself" {
  tab = open_house()
  before = read_brief(tab)
  start_on(tab, "2027-01-09")
  expect read_brief(tab) == before
}

test "days and the start date survive a reload and a project file, which is checked" {
  tab = open_house()
  enter_days(tab)
  start_on(tab, "2027-01-09")
  dated = read_brief(tab)
  tab.reload()
  expect read_brief(tab) == dated and dated.summary.ends_with("26 Jan 2027.")

  file = download_and_reopen(tab).text()
  expect read_brief(tab) == dated

  tab.click("Tasks")
  tab.type("Days of task 4", "14")
  tab.click("Undo")
  expect tab.value("Days of task 4") == "4" and read_brief(tab) == dated

  (good, bad) = each((`"days":3`, `"days":0`), ("2027-01-09", "2100-01-09"))
  choose(tab, "bad.json", file.replace(good, bad).bytes)
  expect tab.has_text(css(".toast"), "or it's damaged.") and read_brief(tab) == dated
}

test "the grid's CSV file is the same with days, a start date and a booking" {
  tab = open_house()
  before = grid_file(tab)
  enter_days(tab)
  start_on(tab, "2027-01-09")
  book(tab, "Survey", "2027-01-18")
  expect grid_file(tab).body == before.body
}

test "two tabs keep each other's days and dates" {
  first = open_project(projects.timed_house())
  second = open_tab("/")
  first.click("Tasks")
  first.type("Days of task 4", "14")
  start_on(second, "2027-01-09")
  first.press("enter")
  expect second.texts(css(".finish")) == ["It finishes on 9 Feb 2027."]
  expect read_brief(first) == read_brief(second)
}

test "the printed brief ends with the schedule" {
  tab = open_project(projects.timed_house())
  tab.click("Brief for the client")
  tab.set_printing(true)
  expect tab.texts(css(".brief h3")) == ["Assumptions", "Work order", "Schedule"]
  expect tab.is_visible("Permit: day 9 to day 12, critical") and not tab.is_visible("Copy as text")
}

fn open_dated_house() -> BrowserTab {
  tab = open_house()
  enter_days(tab)
  start_on(tab, "2027-01-09")
  tab
}

fn clear_booking(tab: BrowserTab, name: Str) {
  open_booking(tab, name)
  tab.click("Clear booking")
}

// A task's line in the brief, which the Schedule tab has to have too.
fn line_of(tab: BrowserTab, name: Str) -> Text {
  tab.click("Schedule")
  at = tab.texts(css(".timed .name span:first-child")).find(name) else panic("there's no {name}")
  line = "{name}: {tab.texts(css(".when"))[at]}"
  expect read_brief(tab).schedule[at] == line
  line
}

test "a booked task starts on its booked day, and its line ends by saying so" {
  tab = open_dated_house()
  book(tab, "Survey", "2027-01-18")
  shown = read_brief(tab)
  expect shown.summary.ends_with(" It finishes on 26 Jan 2027.")
  expect shown.schedule == [
    "Layout: 11 Jan 2027 to 13 Jan 2027, critical",
    "Structure: 14 Jan 2027 to 20 Jan 2027, critical",
    "Services: 14 Jan 2027 to 15 Jan 2027, 3 days spare",
    "Survey: 18 Jan 2027 to 19 Jan 2027, 5 days spare (booked)",
    "Permit: 21 Jan 2027 to 26 Jan 2027, critical",
  ]

  give_days(tab, 5, "")
  expect line_of(tab, "Survey")
    == "Survey: 18 Jan 2027 to 18 Jan 2027, 6 days spare (no estimate) (booked)"
}

test "a booking on a Saturday puts the finish off from the Monday, until it's cleared" {
  tab = open_dated_house()
  before = read_brief(tab)
  book(tab, "Permit", "2027-02-06")
  shown = read_brief(tab)
  expect shown.summary.ends_with(" It finishes on 11 Feb 2027.")
  expect shown.schedule == [
    "Layout: 11 Jan 2027 to 13 Jan 2027, 12 days spare",
    "Survey: 11 Jan 2027 to 12 Jan 2027, 22 days spare",
    "Structure: 14 Jan 2027 to 20 Jan 2027, 12 days spare",
    "Services: 14 Jan 2027 to 15 Jan 2027, 15 days spare",
    "Permit: 8 Feb 2027 to 11 Feb 2027, critical (booked)",
  ]

  expect risks(tab).map(risk => risk.ends_with(", and 0 days of delay.")) == [true, true]
  clear_booking(tab, "Permit")
  expect read_brief(tab) == before
}

test "what waits for a booked task follows it, and so does what each assumption risks" {
  tab = open_dated_house()
  book(tab, "Structure", "2027-01-18")
  expect line_of(tab, "Structure") == "Structure: 18 Jan 2027 to 22 Jan 2027, critical (booked)"
  expect line_of(tab, "Layout") == "Layout: 11 Jan 2027 to 13 Jan 2027, 2 days spare"
  expect line_of(tab, "Permit") == "Permit: 25 Jan 2027 to 28 Jan 2027, critical"
  expect risks(tab) == [
    "Needed on 11 Jan 2027, and checked after 22 Jan 2027. If it's wrong, revisit Layout, Structure, Services. That's up to 10 days of work, and 8 days of delay.",
    "Needed on 11 Jan 2027, and checked after 15 Jan 2027. If it's wrong, revisit Layout, Services. That's up to 5 days of work, and 3 days of delay.",
  ]
}

test "a booking before day 1 is missed, and with no start date it's kept but does nothing" {
  tab = open_dated_house()
  book(tab, "Survey", "2027-01-18")
  booked = read_brief(tab)
  start_on(tab, "2027-01-25")
  expect line_of(tab, "Survey")
    == "Survey: 25 Jan 2027 to 26 Jan 2027, 10 days spare (misses its booking of 18 Jan 2027)"
  start_on(tab, "")
  expect line_of(tab, "Survey") == "Survey: day 1 to day 2, 10 days spare"
  expect not read_brief(tab).whole.contains("book")
  start_on(tab, "2027-01-09")
  expect read_brief(tab) == booked and booked.whole.contains("book")
}

test "with no schedule, a booking is kept but isn't mentioned" {
  tab = open_house()
  untimed = read_brief(tab)
  enter_days(tab)
  start_on(tab, "2027-01-09")
  book(tab, "Survey", "2027-01-18")
  booked = read_brief(tab)
  for number in 1..=5 { give_days(tab, number, "") }
  expect read_brief(tab) == untimed
  enter_days(tab)
  expect read_brief(tab) == booked
}

test "a booking survives a reload, a project file, which is checked, and Undo" {
  tab = open_dated_house()
  unbooked = read_brief(tab)
  book(tab, "Survey", "2027-01-18")
  booked = read_brief(tab)
  tab.reload()
  expect read_brief(tab) == booked and booked != unbooked

  file = download_and_reopen(tab).text()
  expect read_brief(tab) == booked

  clear_booking(tab, "Survey")
  expect read_brief(tab) == unbooked
  tab.click("Undo")
  expect read_brief(tab) == booked

  choose(tab, "bad.json", file.replace("2027-01-18", "2100-01-18").bytes)
  expect tab.has_text(css(".toast"), "or it's damaged.") and read_brief(tab) == booked
}

test "a booking stays with its task when that's renamed and moved" {
  tab = open_dated_house()
  book(tab, "Permit", "2027-02-06")
  tab.click("Tasks")
  tab.type("Name of task 4", "Consent")
  move_down(tab, 3)
  expect tab.value("Name of task 5") == "Consent"
  expect line_of(tab, "Consent") == "Consent: 8 Feb 2027 to 11 Feb 2027, critical (booked)"
}
