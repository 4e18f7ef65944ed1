// A project remembers its working order from one edit to the next.
import json
import test_tabs { BrowserTab, css, open_tab }
import ./helpers { cards, choose, click_link, move_down, rows }
import ./rules/helpers as projects

with test_tabs

fn open_chain_and_paint() -> BrowserTab {
  tab = open_tab("/")
  choose(tab, "older.json", json.encode(projects.agreed_chain()).bytes)
  tab.click("Weak")
  click_link(tab, "E", "K")
  tab
}

fn expect_only_the_weak_link_to_confirm(tab: BrowserTab) {
  expect cards(tab) == ["A starts without M", "D starts without I", "E starts without K"]
  expect tab.texts(css(".assumption.open h4")) == ["E starts without K"]
  expect tab.is_visible("2 of 3 agreed") and rows(tab).join("") == "ABCDEFGHIJKLM"
}

test "one new weak link leaves what the client has agreed, and is all that there is to confirm" {
  expect_only_the_weak_link_to_confirm(open_chain_and_paint())
}

test "of two equal assumptions, the one that's listed stays until the other is cheaper" {
  tab = open_tab("/")
  choose(tab, "grid.csv", ",A,B\nA,,1\nB,1,".bytes)
  expect cards(tab) == ["A starts without B"]
  tab.click("Tasks")
  move_down(tab, 0)
  expect tab.value("Name of task 1") == "B"
  tab.click("Assumptions")
  expect cards(tab) == ["A starts without B"]

  click_link(tab, "A", "B")
  expect cards(tab) == ["B starts without A"]
  tab.click("Undo")
  expect cards(tab) == ["A starts without B"]
  tab.click("Redo")
  tab.click("Weak")
  click_link(tab, "A", "B")
  expect cards(tab) == ["B starts without A"] and tab.count(css(".link .weak")) == 2
}
