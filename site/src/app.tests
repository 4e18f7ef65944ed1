import json
import test_tabs { BrowserTab, css, open_blank_tab, open_tab }
import ./rules/helpers { tangle }

with test_tabs

fn open_tangle(size: Size, percent: Int) -> BrowserTab {
  tab = open_blank_tab()
  tab.store(:local, "project", json.encode(tangle(size, percent, 1)))
  tab.visit("/")
  tab
}

test "nothing spills out of a phone, a tablet or a small laptop" {
  tab = open_tab("/")
  for width in [360, 768, 1024] {
    tab.resize(width, 740)
    for name in ["Work order", "Schedule", "Tasks", "Assumptions"] {
      tab.click(name)
      expect not tab.overflows_horizontally(css("html, .panel-body, .toolbar"))
    }
  }
}

test "the largest project can be typed in" {
  set_time_limit(120s)
  tab = open_tangle(80, 6)
  tab.type("Project title", "A very long title for it")
  expect tab.count(css(".diagonal")) == 80
}

test "clicking, typing and reloading at random never breaks the page" {
  set_time_limit(180s)
  tab = open_tangle(6, 35)
  tab.run_random_steps(80)
}
