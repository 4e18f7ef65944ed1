// The lemmas that no order loses a task, and that the links which come first decide the cost.
part of sequence

proof fn taking_one(costs: Costs, order: [Size], left: [Size], next: Size) {
  require is_order(costs, order + left) and left.has(next)

  spec rest = left.filter(task => task != next)
  claim is_order(costs, order + [next] + rest) and rest.size < left.size

  at = left.find(next) else return
  filter_all(left[..at], task => task != next)
  filter_all(left[at + 1..], task => task != next)
}

proof fn orders_have_same_tasks(costs: Costs, first: [Size], second: [Size]) {
  require is_order(costs, first) and is_order(costs, second)
  claim is_permutation(first, second)

  pigeonhole_in_range(first, task => task, 0, costs.size())
  pigeonhole_in_range(second, task => task, 0, costs.size())
}

// The links that come first cost whole multiples, and all the others add less than one more.
proof fn first_links_decide(costs: Costs, links: Relation, units: Int, part: Costs, order: [Size]) {
  require come_first(costs, links, units) and is_part(part, costs, links) and are_in(costs, order)
  claim cost_of(part, order) % (units * cost_unit) == 0
  claim 0 <= cost_of(costs, order) - cost_of(part, order) <= order.size * (max_tasks - 1) * units

  first = order.first() else return
  first_links_decide(costs, links, units, part, order[1..])
  first_links_decide_row(costs, links, units, part, first, order[1..])
}

proof fn first_links_decide_row(
  costs: Costs,
  links: Relation,
  units: Int,
  part: Costs,
  task: Size,
  later: [Size],
) {
  require come_first(costs, links, units) and is_part(part, costs, links)
  require task < costs.size() and are_in(costs, later)

  spec of_part = later.sum(source => price(part, task, source))
  claim of_part % (units * cost_unit) == 0
  claim 0 <= later.sum(source => price(costs, task, source)) - of_part <= later.size * units

  if later.size > 0 {
    first_links_decide_row(costs, links, units, part, task, later[..later.size - 1])
  }
}
