import test_tabs { BrowserTab, css, open_blank_tab, open_tab }
import ./helpers { open_project }
import ./rules/helpers as projects

with test_tabs

test "nothing spills out of a phone, a tablet or a small laptop" {
  tab = open_tab("/")
  for width in [360, 768, 1024] {
    tab.resize(width, 740)
    for name in ["Work order", "Schedule", "Tasks", "Assumptions"] {
      tab.click(name)
      expect not tab.overflows_horizontally(css("html, .panel-body, .toolbar"))
    }
  }
}

test "the largest project can be typed in" {
  set_time_limit(120s)
  tab = open_project(projects.tangle(80, 6, 1))
  tab.type("Project title", "A very long title for it")
  expect tab.count(css(".diagonal")) == 80
}

test "clicking, typing and reloading at random never breaks the page" {
  set_time_limit(180s)
  tab = open_project(projects.tangle(6, 35, 1))
  tab.run_random_steps(80)
}
