fn drawn_costs(size: Size, seed: u16, percent: Int) -> Costs {
  require size <= max_tasks

  var rng = random.new(seed)
  Costs.of(size, (a, b) => if a != b and rng.below(100) < percent {
    [1, 3, 9][rng.below(3)]
  } else {
    0
  })
}

fn unanswered_order(costs: Costs) -> List<Size> {
  in_units = Costs.of(costs.size(), (a, b) => cost_unit * costs.rows[a][b])
  unagreed = Relation.of(costs.size(), (a, b) => costs.rows[a][b] > 0)
  best_order(in_units, costs, unagreed, Relation.of(costs.size(), (_, _) => false), none)
}

fn plain_total(costs: Costs, order: [Size]) -> Int {
  var total = 0
  for later in 0..order.size {
    for earlier in 0..later { total += costs.rows[order[earlier]][order[later]] }
  }

  total
}

fn every_order(tasks: [Size]) -> List<List<Size>> {
  if tasks.is_empty() { return [[]] }
  var orders = List<List<Size>>()
  for first in tasks {
    for rest in every_order(tasks.filter(task => task != first)) { orders.push([first] + rest) }
  }

  orders
}

test "a small box gets the first of its cheapest orders" {
  for seed in 0..60 {
    costs = drawn_costs(seed % 7, u16(seed), 50)
    orders = every_order(indexes(costs.size()))
    expect orders.min_by(order => plain_total(costs, order)) == unanswered_order(costs)
  }
}

test "the search for large boxes finds the cheapest order of these small ones" {
  for seed in 0..20 {
    costs = drawn_costs(10, u16(seed), 35)
    expect plain_total(costs, searched_order(costs)) == plain_total(costs, exact_order(costs))
  }
}

test "a long circle is broken only at its weakest link" {
  costs = Costs.of(30, (a, b) => if b != (a + 1) % 30 { 0 } else if a == 17 { 1 } else { 3 })
  order = unanswered_order(costs)
  expect order.sorted() == indexes(30)
  expect plain_total(costs, order) == 1
}

test "polishing moves two tasks together, where moving either alone wouldn't help" {
  // 1 needs 0 and 3 needs 2. The link from 0 to 3 is backward, though it's in no circle.
  rows = [[0, 0, 0, 1], [9, 0, 0, 0], [0, 0, 0, 0], [0, 0, 9, 0]]
  costs = Costs.of(4, (task, source) => rows[task][source])
  expect settled(costs, [0, 1, 2, 3]) == [0, 1, 2, 3]
  expect polished(costs, [0, 1, 2, 3]) == [2, 3, 0, 1]
}
