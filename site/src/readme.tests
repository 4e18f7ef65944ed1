import test_tabs { css, open_tab }
import ./helpers { click_link, drawn_links, give_days, rows, rows_under }

with test_tabs

const readme: [u8] = embed "../../README.md"

test "the example in README.md gives the brief that it shows" {
  tab = open_tab("/")
  for label in ["New", "Blank project"] { tab.click(label) }
  tab.type("Project title", "Shed")
  for index, (name, days) in [("Permit", "4"), ("Layout", "3"), ("Structure", "5")] {
    tab.type("New tasks", name)
    tab.press("enter")
    give_days(tab, index + 1, days)
  }

  for (task, source, brush) in [
    ("Permit", "Structure", "Strong"), ("Structure", "Layout", "Strong"),
    ("Layout", "Structure", "Weak"),
  ] {
    tab.click(brush)
    click_link(tab, task, source)
  }

  tab.click(css("#untangled"))
  expect rows(tab) == ["Layout", "Structure", "Permit"]
  expect rows_under(tab, css(".box")) == ["Layout, Structure"]
  expect drawn_links(tab, ".backward") == ["Layout < Structure"]

  tab.click("Assumptions")
  tab.type("What Layout assumes about Structure", "The walls are 100 mm thick.")
  for label in ["Agreed: Layout without Structure", "Brief for the client", "Copy as text"] {
    tab.click(label)
  }

  brief = tab.copied() else panic("nothing was copied")
  expect readme.contains("```\n{brief}```\n")
}
