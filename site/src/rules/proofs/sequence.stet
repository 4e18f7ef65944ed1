// The lemmas that the greedy order loses no task, and that the unagreed links decide the cost.
part of sequence

proof fn taking_one(costs: Costs, order: [Size], left: [Size], next: Size) {
  require is_order(costs, order + left) and left.has(next)

  spec rest = left.filter(task => task != next)
  claim is_order(costs, order + [next] + rest) and rest.size < left.size

  at = left.find(next) else return
  filter_all(left[..at], task => task != next)
  filter_all(left[at + 1..], task => task != next)
}

// The unagreed links of an order cost whole units, and all its others add less than one more.
proof fn unagreed_links_decide(costs: Costs, unagreed: Relation, part: Costs, order: [Size]) {
  require favors_agreed(costs, unagreed) and is_part(part, costs, unagreed) and are_in(costs, order)
  claim cost_of(part, order) % cost_unit == 0
  claim 0 <= cost_of(costs, order) - cost_of(part, order) <= order.size * (max_tasks - 1)

  first = order.first() else return
  unagreed_links_decide(costs, unagreed, part, order[1..])
  unagreed_links_decide_row(costs, unagreed, part, first, order[1..])
}

proof fn unagreed_links_decide_row(
  costs: Costs,
  unagreed: Relation,
  part: Costs,
  task: Size,
  later: [Size],
) {
  require favors_agreed(costs, unagreed) and is_part(part, costs, unagreed)
  require task < costs.size() and are_in(costs, later)

  spec of_part = later.sum(source => price(part, task, source))
  claim of_part % cost_unit == 0
  claim 0 <= later.sum(source => price(costs, task, source)) - of_part <= later.size

  if later.size > 0 {
    unagreed_links_decide_row(costs, unagreed, part, task, later[..later.size - 1])
  }
}
