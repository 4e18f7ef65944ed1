fn relation(size: Size, pairs: [(Int, Int)]) -> Relation {
  Relation.of(size, (a, b) => pairs.has((a, b)))
}

test "a chain is followed one way only, however its tasks are numbered" {
  reach = closure(relation(5, [(3, 0), (0, 4), (4, 1)]))
  expect reach == relation(5, [
    (0, 0), (0, 1), (0, 4), (1, 1), (2, 2), (3, 0), (3, 1), (3, 3), (3, 4), (4, 1), (4, 4),
  ])
}

test "every task of a circle reaches every other" {
  expect closure(relation(3, [(0, 1), (1, 2), (2, 0)])) == Relation.of(3, (_, _) => true)
}

expect closure(relation(0, [])).size() == 0
