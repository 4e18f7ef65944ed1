// The lemmas about what an order costs.
part of sequence

// What `task` adds to the cost of an order by going between these others.
spec fn added_cost(costs: Costs, earlier: [Size], task: Size, later: [Size]) -> Int {
  earlier.sum(other => price(costs, other, task)) + later.sum(other => price(costs, task, other))
}

proof fn cost_with_task(costs: Costs, earlier: [Size], task: Size, later: [Size]) {
  claim cost_of(costs, earlier + [task] + later)
    == cost_of(costs, earlier + later) + added_cost(costs, earlier, task, later)
  decreases earlier.size

  if earlier.size > 0 {
    cost_with_task(costs, earlier[1..], task, later)
    prove (earlier + [task] + later)[1..] == earlier[1..] + [task] + later
    prove (earlier + later)[1..] == earlier[1..] + later
  }
}

proof fn step_past(costs: Costs, others: [Size], task: Size, place: Size) {
  require place < others.size
  claim added_cost(costs, others[..place + 1], task, others[place + 1..])
    == added_cost(costs, others[..place], task, others[place..])
      + price(costs, others[place], task)
      - price(costs, task, others[place])
}

// A task that needs none of `late` can overtake them, which saves what their links to it cost.
proof fn overtaking(costs: Costs, kept: [Size], late: [Size], task: Size, rest: [Size]) {
  require every source in late { price(costs, task, source) == 0 }

  spec before = kept + late + ([task] + rest)
  spec after = kept + [task] + late + rest
  claim is_permutation(after, before) and cost_of(costs, after) <= cost_of(costs, before)
  claim if any other in late { price(costs, other, task) > 0 } {
    cost_of(costs, after) < cost_of(costs, before)
  }

  cost_with_task(costs, kept + late, task, rest)
  cost_with_task(costs, kept, task, late + rest)
  prove late.sum(other => price(costs, task, other)) == 0
  prove cost_of(costs, after) + late.sum(other => price(costs, other, task))
    == cost_of(costs, before)
}

proof fn taking_one(costs: Costs, order: [Size], left: [Size], next: Size) {
  require is_order(costs, order + left) and left.has(next)

  spec rest = left.filter(task => task != next)
  claim is_order(costs, order + [next] + rest) and rest.size < left.size

  at = left.find(next) else return
  prove left == left[..at] + [next] + left[at + 1..]
  prove every i in 0..left.size { (order + left)[order.size + i] == left[i] }
  filter_all(left[..at], task => task != next)
  filter_all(left[at + 1..], task => task != next)
  prove rest == left[..at] + left[at + 1..]
  prove is_permutation(order + [next] + rest, order + left)
}
