// The lemmas about what moving a task does to the cost of an order.
part of polish

// What `task` adds to the cost of an order by going between these others.
spec fn added_cost(costs: Costs, earlier: [Size], task: Size, later: [Size]) -> Int {
  earlier.sum(other => price(costs, other, task)) + later.sum(other => price(costs, task, other))
}

proof fn cost_with_task(costs: Costs, earlier: [Size], task: Size, later: [Size]) {
  claim cost_of(costs, earlier + [task] + later)
    == cost_of(costs, earlier + later) + added_cost(costs, earlier, task, later)
  decreases earlier.size

  if earlier.size > 0 {
    cost_with_task(costs, earlier[1..], task, later)
    prove (earlier + [task] + later)[1..] == earlier[1..] + [task] + later
    prove (earlier + later)[1..] == earlier[1..] + later
  }
}

// A task that needs none of `late` can overtake them, which saves what their links to it cost.
proof fn overtaking(costs: Costs, kept: [Size], late: [Size], task: Size, rest: [Size]) {
  require every source in late { price(costs, task, source) == 0 }

  spec before = kept + late + ([task] + rest)
  spec after = kept + [task] + late + rest
  claim is_permutation(after, before) and cost_of(costs, after) <= cost_of(costs, before)
  claim if any other in late { price(costs, other, task) > 0 } {
    cost_of(costs, after) < cost_of(costs, before)
  }

  cost_with_task(costs, kept + late, task, rest)
  cost_with_task(costs, kept, task, late + rest)
  prove cost_of(costs, after) + late.sum(other => price(costs, other, task))
    == cost_of(costs, before)
}

proof fn one_more_follows(costs: Costs, task: Size, later: [Size], at: Size) {
  require at < later.size

  spec found = followers_of(costs, task, later[..at])
  spec follows = needs_any(costs, later[at], found)
  claim followers_of(costs, task, later[..at + 1])
    == if follows { found + [later[at]] } else { found }
  claim if has_to_assume(costs, task, later[..at])
      and (follows or price(costs, task, later[at]) == 0) {
    has_to_assume(costs, task, later[..at + 1])
  }
}

// If a cheapest order had a needless backward link, putting its task off would be cheaper still.
pub proof fn cheapest_is_tight(costs: Costs, order: [Size]) {
  require is_order(costs, order) and is_cheapest(costs, order)
  claim every place, task in order { has_to_assume(costs, task, order[place + 1..]) } by {
    prove postponed(costs, order, place) is none
  }
}
