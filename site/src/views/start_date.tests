import json
import test_tabs { BrowserTab, css, open_tab }
import ../helpers { choose, give_days, go_to_year, open_project, open_schedule, saved_project }
import ../rules/calendar { parse_date }
import ../rules/helpers as projects

with test_tabs

const refusal = "The start date must be from 2000 to 2099."

test "a date counts at once, changes nothing else, and is one step to undo" {
  (date, finish) = each(("2000-01-01", "18 Jan 2000"), ("2099-12-31", "15 Jan 2100"))
  tab = open_schedule(projects.dated_house())
  var project = saved_project(tab)
  tab.type("Start date", date)
  project.set_start_date(parse_date(date))
  expect tab.texts(css(".finish")) == ["It finishes on {finish}."] and saved_project(tab) == project
  tab.click("Undo")
  expect tab.value("Start date") == "2027-01-09" and tab.is_disabled("Undo")
  expect tab.count(css(".start p")) == 0
}

test "a date that's out of range gets a message, and the one from before stays whole" {
  tab = open_schedule(projects.dated_house())
  tab.type("Start date", each("1999-12-31", "2100-01-01", "0027-03-04"))
  tab.click("Strong")
  expect tab.is_visible(refusal)
  expect tab.value("Start date") == "2027-01-09"
  expect tab.texts(css(".finish")) == ["It finishes on 26 Jan 2027."]
}

test "a year that's typed a key at a time gets no message, counts once it's whole, and is one step" {
  tab = open_schedule(projects.dated_house())
  go_to_year(tab, "Start date")
  for key in ["2", "0", "2", "8"] {
    expect tab.texts(css(".finish")) == ["It finishes on 26 Jan 2027."]
    tab.press(key)
    expect not tab.is_visible(refusal)
  }

  expect tab.texts(css(".finish")) == ["It finishes on 25 Jan 2028."]
  tab.click("Undo")
  expect tab.value("Start date") == "2027-01-09" and tab.is_disabled("Undo")
}

test "a year that's left half typed gets its message only then, and leaves nothing to undo" {
  tab = open_schedule(projects.dated_house())
  go_to_year(tab, "Start date")
  for key in ["2", "0"] {
    tab.press(key)
    expect not tab.is_visible(refusal)
  }

  tab.click("Strong")
  expect tab.is_visible(refusal) and tab.value("Start date") == "2027-01-09"
  expect tab.is_disabled("Undo")
}

test "the date is cleared by its button or in its field, and Undo brings it back" {
  tab = open_schedule(projects.dated_house())
  if each(true, false) { tab.click("Clear the start date") } else { tab.type("Start date", "") }
  expect tab.texts(css(".finish")) == ["It finishes on day 12."] and tab.value("Start date") == ""
  tab.click("Undo")
  expect tab.value("Start date") == "2027-01-09"
}

test "with a start date, the tab has a date wherever it had a day" {
  tab = open_schedule(projects.dated_house())
  expect tab.texts(css(".scale span"))
    == ["11 Jan 2027", "14 Jan 2027", "19 Jan 2027", "22 Jan 2027"]
  expect tab.texts(css(".timed"))[2]
    == "Structure Loop A 14 Jan 2027 to 20 Jan 2027, critical After 20 Jan 2027, check what Layout assumed."
}

test "Undo goes past a refused date to the edit before it, and takes the message away" {
  tab = open_schedule(projects.dated_house())
  give_days(tab, 5, "3")
  tab.click("Schedule")
  tab.type("Start date", "2100-01-01")
  tab.click("Strong")
  expect tab.is_visible(refusal) and saved_project(tab).start_date == parse_date("2027-01-09")
  tab.click("Undo")
  expect saved_project(tab) == projects.dated_house()
  expect tab.value("Start date") == "2027-01-09" and not tab.is_visible(refusal)
}

test "the message outlasts an edit, but not another tab's, or an Undo that has nothing to undo" {
  tab = open_schedule(projects.dated_house())
  tab.type("Start date", "2100-01-01")
  tab.click("Strong")
  expect tab.is_visible(refusal)
  if each(true, false) {
    tab.press("ctrl+z")
  } else {
    tab.type("Project title", "Barn")
    expect tab.is_visible(refusal)
    open_tab("/").type("Project title", "Shed")
  }

  expect not tab.is_visible(refusal)
}

test "an impossible date clears the old one, and Undo brings it back" {
  var project = projects.dated_house()
  project.set_start_date(parse_date("2027-03-31"))
  tab = open_schedule(project)
  tab.focus("Start date")
  for key in ["0", "4"] { tab.press(key) }
  tab.click("Strong")
  expect saved_project(tab).start_date is none and not tab.is_visible(refusal)
  tab.click("Undo")
  expect saved_project(tab) == project
}

type Next = undo | redo | undo_by_key | other_project | same_project

test "whatever follows a refused date goes as if it hadn't been typed" {
  set_time_limit(240s)
  (next, date) = (each(Next.all), each("2100-01-01", "0027-03-04"))

  // The first tab has no refused date. Both have a step to undo, and one to redo.
  outcomes = [false, true].map(has_refusal => {
    tab = open_schedule(projects.dated_house())
    for days in ["3", "4"] { give_days(tab, 5, days) }
    for label in ["Undo", "Schedule"] { tab.click(label) }
    if has_refusal { tab.type("Start date", date) }
    tab.click("Strong")
    expect tab.is_visible(refusal) == has_refusal
    match next {
      :undo => tab.click("Undo")
      :redo => tab.click("Redo")
      :undo_by_key => tab.press("ctrl+z")
      :other_project | :same_project => {
        project = if next == :same_project { saved_project(tab) } else { projects.house() }
        choose(tab, "project.json", json.encode(project).bytes)
        tab.click("Replace")
      }
    }

    outcome = (saved_project(tab), tab.screen())
    tab.close()
    outcome
  })

  expect outcomes[1] == outcomes[0]
}
