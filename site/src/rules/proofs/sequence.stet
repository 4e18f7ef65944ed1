// The lemmas about what an order costs.
part of sequence

// What `task` adds to the cost of an order by going between these others.
spec fn added_cost(costs: Costs, earlier: [Size], task: Size, later: [Size]) -> Int {
  earlier.sum(other => price(costs, other, task)) + later.sum(other => price(costs, task, other))
}

proof fn cost_with_task(costs: Costs, earlier: [Size], task: Size, later: [Size]) {
  claim cost_of(costs, earlier + [task] + later)
    == cost_of(costs, earlier + later) + added_cost(costs, earlier, task, later)
  decreases earlier.size

  if earlier.size > 0 {
    cost_with_task(costs, earlier[1..], task, later)
    prove (earlier + [task] + later)[1..] == earlier[1..] + [task] + later
    prove (earlier + later)[1..] == earlier[1..] + later
  }
}

// A task that needs none of `late` can overtake them, which saves what their links to it cost.
proof fn overtaking(costs: Costs, kept: [Size], late: [Size], task: Size, rest: [Size]) {
  require every source in late { price(costs, task, source) == 0 }

  spec before = kept + late + ([task] + rest)
  spec after = kept + [task] + late + rest
  claim is_permutation(after, before) and cost_of(costs, after) <= cost_of(costs, before)
  claim if any other in late { price(costs, other, task) > 0 } {
    cost_of(costs, after) < cost_of(costs, before)
  }

  cost_with_task(costs, kept + late, task, rest)
  cost_with_task(costs, kept, task, late + rest)
  prove cost_of(costs, after) + late.sum(other => price(costs, other, task))
    == cost_of(costs, before)
}

proof fn taking_one(costs: Costs, order: [Size], left: [Size], next: Size) {
  require is_order(costs, order + left) and left.has(next)

  spec rest = left.filter(task => task != next)
  claim is_order(costs, order + [next] + rest) and rest.size < left.size

  at = left.find(next) else return
  filter_all(left[..at], task => task != next)
  filter_all(left[at + 1..], task => task != next)
}

proof fn one_more_follows(costs: Costs, task: Size, later: [Size], at: Size) {
  require at < later.size

  spec found = followers_of(costs, task, later[..at])
  spec follows = needs_any(costs, later[at], found)
  claim followers_of(costs, task, later[..at + 1])
    == if follows { found + [later[at]] } else { found }
  claim if has_to_assume(costs, task, later[..at])
      and (follows or price(costs, task, later[at]) == 0) {
    has_to_assume(costs, task, later[..at + 1])
  }
}

// If a cheapest order had a needless backward link, putting its task off would be cheaper still.
proof fn cheapest_is_tight(costs: Costs, order: [Size]) {
  require is_order(costs, order) and is_cheapest(costs, order)
  claim every place, task in order { has_to_assume(costs, task, order[place + 1..]) } by {
    prove postponed(costs, order, place) is none
  }
}

// Whether `part` has the costs of these links, and no others.
spec fn is_part(part: Costs, costs: Costs, links: Relation) -> Bool {
  part.size() == costs.size() == links.size() and every task in 0..costs.size() {
    every source in 0..costs.size() {
      price(part, task, source)
        == if links.has(task, source) { price(costs, task, source) } else { 0 }
    }
  }
}

// Whether just these links have a cost.
spec fn has_links(costs: Costs, links: Relation) -> Bool {
  costs.size() == links.size() and every task in 0..costs.size() {
    every source in 0..costs.size() { (price(costs, task, source) > 0) == links.has(task, source) }
  }
}

// The unagreed links of an order cost whole units, and all its others add less than one more.
proof fn unagreed_links_decide(costs: Costs, unagreed: Relation, part: Costs, order: [Size]) {
  require favors_agreed(costs, unagreed) and is_part(part, costs, unagreed) and are_in(costs, order)
  claim cost_of(part, order) % cost_unit == 0
  claim 0 <= cost_of(costs, order) - cost_of(part, order) <= order.size * (max_tasks - 1)

  first = order.first() else return
  unagreed_links_decide(costs, unagreed, part, order[1..])
  unagreed_links_decide_row(costs, unagreed, part, first, order[1..])
}

proof fn unagreed_links_decide_row(
  costs: Costs,
  unagreed: Relation,
  part: Costs,
  task: Size,
  later: [Size],
) {
  require favors_agreed(costs, unagreed) and is_part(part, costs, unagreed)
  require task < costs.size() and are_in(costs, later)

  spec of_part = later.sum(source => price(part, task, source))
  claim of_part % cost_unit == 0
  claim 0 <= later.sum(source => price(costs, task, source)) - of_part <= later.size

  if later.size > 0 {
    unagreed_links_decide_row(costs, unagreed, part, task, later[..later.size - 1])
  }
}
