// The history of a project whose title goes through these, each typed in its field or not.
fn history_of(changes: [(Str, Field?)]) -> History {
  var history = History(), now = Project("First")
  for (title, field) in changes {
    history.record(now, field)
    now = Project(title)
  }

  history
}

// The titles that are met in going one way for as long as there's a step.
fn walk(edit history: History, direction: Direction, from: Str) -> List<Text> {
  var titles = List<Text>(), now = Project(from)
  while history.step(direction, now) is some(next) {
    titles.push(next.title)
    now = next
  }

  titles
}

test "typing in one field is one step, and each other change is its own" {
  var history =
    history_of([("A", :title), ("B", :title), ("C", :name(1)), ("D", none), ("E", none)])
  expect walk(edit history, :back, "E") == ["D", "C", "B", "First"]
  expect walk(edit history, :forward, "First") == ["B", "C", "D", "E"]
}

test "a second visit to a field is a second step" {
  var history = history_of([("A", :title)])
  history.end_visit(Project("A"))
  history.record(Project("A"), :title)
  expect walk(edit history, :back, "B") == ["A", "First"]
}

test "a visit drops what could be redone only if it has changed the project" {
  var history = history_of([("A", none)])
  expect walk(edit history, :back, "A") == ["First"]
  history.record(Project("First"), :title)
  (title, has_changed) = each(("First", false), ("B", true))
  expect history.can_undo(Project(title)) == has_changed
  expect history.can_redo(Project(title)) == not has_changed
  expect walk(edit history, :forward, title) == if has_changed { [] } else { ["A"] }
}
