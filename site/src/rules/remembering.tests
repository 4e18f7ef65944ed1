// What a project's last order does to its plan.
import json
import ./helpers {
  afresh, agreed_chain, expect_kept_or_cheaper, make_edit, many_loops, older_file, row_ids, sketch,
  tangle,
}
import ./plan { untangle }
import ./project { Answer, Cell, Project, Strength }

type Edit =
  | paint(u8, u8, Strength?)
  | answer(u8, Answer)
  | agree_to_all
  | move(u8, u8)
  | remove(u8)
  | add

type Edits = List<Edit> where 1 <= it.size <= 6

fn apply(edit project: Project, change: Edit) {
  ids = row_ids(project)
  suggested = untangle(project).assumptions.map(mark => mark.cell)
  make_edit(edit project, it => match change {
    :paint(a, b, strength) =>
      it.paint(Cell { task: ids[a % ids.size], source: ids[b % ids.size] }, strength)
    :answer(pick, answer) => if not suggested.is_empty() {
      it.set_answer(suggested[pick % suggested.size], answer)
    }
    :agree_to_all => for cell in suggested { it.set_answer(cell, :agreed) }
    :move(a, b) => it.move_task(ids[a % ids.size], ids[b % ids.size])
    :remove(pick) => it.remove_task(ids[pick % ids.size])
    :add => _ = it.add_task("New")
  })
}

test "after any edits, each loop has kept its order or got a cheaper one, and its file has it" (
  seed: u16,
  edits: Edits,
) {
  set_time_limit(120s)
  size = 7 + seed % 16
  var project = if seed % 5 == 0 { many_loops(seed) } else { tangle(size, 6 + 200 / size, seed) }
  for change in edits {
    before = row_ids(project)
    apply(edit project, change)
    plan = untangle(project)
    expect_kept_or_cheaper(project, before, row_ids(project))
    expect plan.groups == untangle(afresh(project)).groups
    expect untangle(json.decode<Project>(json.encode(project))) == plan

    // Nothing cheaper turns up later, at an edit that has nothing to do with it.
    var retitled = copy project
    make_edit(edit retitled, it => it.title = "Another")
    expect untangle(retitled) == plan
  }
}

test "when two loops join, their tasks keep the order that they had across both" {
  // C and D come first, since A needs them. The list's order would be just as cheap.
  var project = sketch([".ww.", "w...", "...w", "..w."])
  expect row_ids(project) == [3, 4, 1, 2]
  make_edit(edit project, it => it.paint(it.cell(2, 0), :weak))
  expect row_ids(project) == [3, 4, 1, 2] and row_ids(afresh(project)) == [1, 2, 3, 4]
}

test "the loops and lone tasks of one stage follow the list, while each loop keeps its order" {
  var project = sketch([".w.", "w..", "..."])
  make_edit(edit project, it => it.move_task(2, 1))
  make_edit(edit project, it => it.move_task(3, 2))
  expect row_ids(project) == [3, 1, 2]
}

test "an older file opens with the order that the first version of the page gave it" {
  orders = [tangle(9, 40, 3), many_loops(2), tangle(20, 18, 1)].map(
    project => row_ids(json.decode<Project>(older_file(project)))
  )
  expect orders[0] == [9, 6, 1, 2, 7, 8, 5, 3, 4]
  expect orders[1] == [3, 1, 2, 16, 8, 4, 6, 5, 7, 10, 15, 9, 11, 12, 14, 13]
  expect orders[2] == [3, 19, 10, 15, 11, 12, 6, 1, 13, 18, 14, 9, 2, 4, 8, 5, 7, 16, 17, 20]
}

fn with_last_order(project: Project, ids: Str) -> Project {
  json.decode<Project>(older_file(project).replace(`"tasks":`, "\"last_order\":{ids},\"tasks\":"))
}

test "a last order is used only if it has each task once" {
  project = sketch([".w.", "w..", "..."])
  expect row_ids(with_last_order(project, "[2,1,3]")) == [2, 1, 3]
  for ids in ["null", "[]", "[2,1]", "[2,1,1]", "[2,1,9]", "[2,1,3,3]", "[2,1,3,-4]"] {
    expect row_ids(with_last_order(project, ids)) == [1, 2, 3]
  }
}

test "a costly last order gives way to a cheaper one" {
  project = with_last_order(agreed_chain(), "[13,12,11,10,9,8,7,6,5,4,3,2,1]")
  expect row_ids(project) == [1, 2, 3, 4, 5, 6, 7, 8, 9, 10, 11, 12, 13]
}
