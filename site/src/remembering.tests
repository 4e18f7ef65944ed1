// A project remembers its working order from one edit to the next.
import json
import random
import test_tabs { BrowserTab, css, open_tab, wait }
import ./helpers {
  cards, choose, click_link, download_and_reopen, move_down, open_project, rows, saved_project,
}
import ./rules/helpers as projects { name_of }

with test_tabs

fn open_chain_and_paint() -> BrowserTab {
  tab = open_tab("/")
  choose(tab, "older.json", projects.older_file(projects.agreed_chain()).bytes)
  tab.click("Weak")
  click_link(tab, "E", "K")
  tab
}

fn expect_only_the_weak_link_to_confirm(tab: BrowserTab) {
  expect cards(tab) == ["A starts without M", "D starts without I", "E starts without K"]
  expect tab.texts(css(".assumption.open h4")) == ["E starts without K"]
  expect tab.is_visible("2 of 3 agreed") and rows(tab).join("") == "ABCDEFGHIJKLM"
}

test "one new weak link leaves what the client has agreed, and is all that there is to confirm" {
  expect_only_the_weak_link_to_confirm(open_chain_and_paint())
}

test "that order comes back after a reload, and from the project's file" {
  tab = open_chain_and_paint()
  tab.reload()
  expect_only_the_weak_link_to_confirm(tab)

  _ = download_and_reopen(tab)
  tab.click("Assumptions")
  expect_only_the_weak_link_to_confirm(tab)
}

test "a file that's opened takes no order from the project that it replaces, until Undo" {
  tab = open_chain_and_paint()
  choose(tab, "same.json", projects.older_file(saved_project(tab)).bytes)
  tab.click("Replace")
  expect cards(tab) == ["I starts without H"]
  tab.click("Undo")
  expect_only_the_weak_link_to_confirm(tab)
}

test "an edit keeps the order that another tab has just saved, though this one hasn't heard yet" {
  var project = projects.sketch([".w", "w."])
  tab = open_project(project)
  projects.make_edit(edit project, it => it.paint(it.cell(0, 1), :strong))
  projects.make_edit(edit project, it => it.paint(it.cell(0, 1), :weak))
  tab.store(:local, "project", json.encode(project), is_heard: false)
  expect cards(tab) == ["A starts without B"]
  tab.type("Project title", "S")
  expect cards(tab) == ["B starts without A"]
}

test "an example that's been changed back is still replaced without a question" {
  tab = open_tab("/")
  for _ in 0..2 { tab.click("Agreed: Facade without Energy model") }
  tab.click("New")
  tab.click("Blank project")
  expect tab.count(css(".row-name")) == 0
}

test "of two equal assumptions, the one that's listed stays until the other is cheaper" {
  tab = open_tab("/")
  choose(tab, "grid.csv", ",A,B\nA,,1\nB,1,".bytes)
  expect cards(tab) == ["A starts without B"]
  tab.click("Tasks")
  move_down(tab, 0)
  expect tab.value("Name of task 1") == "B"
  tab.click("Assumptions")
  expect cards(tab) == ["A starts without B"]

  click_link(tab, "A", "B")
  expect cards(tab) == ["B starts without A"]
  tab.click("Undo")
  expect cards(tab) == ["A starts without B"]
  tab.click("Redo")
  tab.click("Weak")
  click_link(tab, "A", "B")
  expect cards(tab) == ["B starts without A"] and tab.count(css(".link .weak")) == 2
}

// The ids on the Work order tab, where the tasks are called "Task 1" and so on after their ids.
fn working_order(tab: BrowserTab) -> List<Int> {
  tab.click("Work order")
  tab.texts(css(".step")).map(step => step.words().list()[1].to_int() else panic("{step}"))
}

type Edit = paint | erase | agree | rule_out | word | move | add | remove | retitle

fn make(tab: BrowserTab, change: Edit, pick: Size, other_pick: Size) {
  project = saved_project(tab)
  (task, source) = (pick % project.size(), other_pick % project.size())
  tab.click("Assumptions")
  all_cards = cards(tab)
  (own, assumed) = all_cards[pick % all_cards.size].cut_text(" starts without ")
  about = assumed else panic("a card names two tasks")
  if change is :move | :add | :remove { tab.click("Tasks") }
  match change {
    :paint => {
      tab.click(["Weak", "Medium", "Strong"][other_pick % 3])
      click_link(tab, project.tasks[task].name, project.tasks[source].name)
    }
    :erase => {
      tab.click("Erase")
      cell = project.links.keys()[pick % project.links.size]
      click_link(tab, name_of(project, cell.task), name_of(project, cell.source))
    }
    :agree => tab.click("Agreed: {own} without {about}")
    :rule_out => tab.click("Can't assume: {own} without {about}")
    :word => {
      if tab.is_checked("Agreed: {own} without {about}") { return }
      tab.type("What {own} assumes about {about}", "Guess {pick}")
    }
    :move => move_down(tab, task % (project.size() - 1))
    :add => {
      var id = 1
      while project.index_of(id) is not none { id += 1 }
      tab.type("New tasks", "Task {id}")
      tab.click("Add")
    }
    :remove => tab.click("Remove {project.tasks[task].name}")
    :retitle => tab.type("Project title", "Title {pick}")
  }

  // The notices would cover the grid.
  wait(10s)
}

test "whatever the edit, and whichever order is showing, a loop changes only to a cheaper order" {
  set_time_limit(120s)
  (size, percent, is_untangled) =
    each((7, 70, true), (9, 50, false), (16, 22, false), (20, 18, true))
  var project = projects.tangle(size, percent, 1), rng = random.new(size)

  // Links of one strength make many orders cost the same.
  for cell in project.links.keys() {
    project.paint(cell, :medium)
    project.set_answer(cell, :open)
  }

  tab = open_project(project, is_untangled: is_untangled)
  tab.set_frame_rate(4)
  var edits = Edit.all[..] + Edit.all, before = working_order(tab)
  rng.shuffle(edit edits)
  for change in edits {
    make(tab, change, rng.below(1000), rng.below(1000))
    after = working_order(tab)
    projects.expect_kept_or_cheaper(saved_project(tab), before, after)
    before = after
  }
}

test "Undo and Redo each bring back exactly the order that the project had" {
  set_time_limit(120s)
  var project = projects.tangle(14, 25, 1)
  for cell in project.links.keys() { project.paint(cell, :weak) }
  tab = open_project(project)
  var orders: List<List<Int>> = [working_order(tab)]
  for pick, change in [Edit.rule_out, Edit.remove, Edit.agree, Edit.rule_out, Edit.add] {
    make(tab, change, pick, 0)
    orders.push(working_order(tab))
  }

  for order in reverse orders[..orders.size - 1] {
    tab.click("Undo")
    expect working_order(tab) == order
  }

  for order in orders[1..] {
    tab.click("Redo")
    expect working_order(tab) == order
  }
}
