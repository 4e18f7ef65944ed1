import ./reach

fn closure_of(size: Size, links: [(Int, Int)]) -> Relation {
  reach.closure(Relation.of(size, (task, source) => links.has((task, source))))
}

test "a task waits for the longest chain before it" {
  expect stages(closure_of(5, [(0, 1), (1, 2), (2, 4), (0, 3)])) == [4, 3, 2, 1, 1]
}

test "a circle takes one stage, and is led by its first task" {
  circle = closure_of(5, [(1, 3), (3, 4), (4, 1), (3, 2), (0, 4)])
  expect stages(circle) == [3, 2, 1, 2, 2]
  expect leaders(circle) == [0, 1, 2, 1, 1]
}

test "two circles that are joined one way stay apart" {
  joined = closure_of(4, [(0, 1), (1, 0), (2, 3), (3, 2), (1, 2)])
  expect stages(joined) == [2, 2, 1, 1]
  expect leaders(joined) == [0, 0, 2, 2]
}
