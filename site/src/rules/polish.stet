// Improves an order a move at a time. Each move makes it cheaper, so there's always a last one.
part proofs/polish

import ./costs {
  Costs, are_in, cost_of, followers_of, has_to_assume, is_cheapest, is_order, is_tight, max_cost,
  needs_any, price,
}

// Whether the order is either a cheaper one of the same tasks, or just as it was.
pub spec fn is_improved(costs: Costs, order: [Size], before: [Size]) -> Bool {
  is_permutation(order, before)
    and are_in(costs, order)
    and (order == before or cost_of(costs, order) < cost_of(costs, before))
}

// Moves one task at a time to a cheaper place, until none has one.
pub fn settled(costs: Costs, take order: List<Size>) -> List<Size> {
  proved require are_in(costs, order)
  claim is_improved(costs, result, old order)
  claim terminates
  claim never panics

  loop {
    invariant is_improved(costs, order, old order)
    decreases cost_of(costs, order)

    spec before = order
    var has_moved = false
    for place in 0..order.size {
      invariant is_improved(costs, order, before) and (order == before) == not has_moved

      spec unmoved = order
      task = order.remove(place)
      better = cheapest_place(costs, order, task, place)
      prove unmoved == order[..place] + [task] + order[place..]
      proof cost_with_task(costs, order[..place], task, order[place..])
      proof cost_with_task(costs, order[..better], task, order[better..])
      order.insert(better, task)
      if better != place { has_moved = true }
    }

    if not has_moved { return order }
  }
}

// Where `task` should go among the others. It stays at `current` unless somewhere is cheaper.
fn cheapest_place(costs: Costs, others: [Size], task: Size, current: Size) -> Size {
  proved require are_in(costs, others) and task < costs.size() and current <= others.size
  claim result <= others.size
  claim result == current
    or added_cost(costs, others[..result], task, others[result..])
      < added_cost(costs, others[..current], task, others[current..])
  claim never panics

  var cost_at: List<Int> = [0]
  for place, other in others {
    invariant cost_at[place].abs() <= place * max_cost
    invariant every at, cost in cost_at {
      cost
        == added_cost(costs, others[..at], task, others[at..]) - added_cost(costs, [], task, others)
    }

    cost_at.push(cost_at[place] + costs.rows[other][task] - costs.rows[task][other])
  }

  var best = current
  for place, cost in cost_at {
    if cost < cost_at[best] { best = place }
  }

  best
}

// Settles the order, and drops each backward link that isn't needed to break a circle. Such a link
// turns forward when its task is put off, along with all that follows from that task.
pub fn polished(costs: Costs, take order: List<Size>) -> List<Size> {
  proved require are_in(costs, order)
  claim is_improved(costs, result, old order) and is_tight(costs, result)
  claim terminates
  claim never panics

  loop {
    invariant is_improved(costs, order, old order)
    decreases cost_of(costs, order)

    order = settled(costs, order)
    spec before = order
    var has_moved = false
    for place in 0..order.size {
      invariant is_improved(costs, order, before) and (order == before) == not has_moved

      invariant has_moved
        or every done in 0..place { has_to_assume(costs, order[done], order[done + 1..]) }

      order = postponed(costs, order, place) else continue
      has_moved = true
    }

    if not has_moved { return order }
  }
}

// Putting a task off never turns a forward link backward, so the order is cheaper just when it
// turns a backward one forward. Otherwise this is none.
fn postponed(costs: Costs, order: [Size], place: Size) -> List<Size>? {
  proved require are_in(costs, order) and place < order.size
  claim if result is some(better) {
    is_permutation(better, order) and cost_of(costs, better) < cost_of(costs, order)
  } else {
    has_to_assume(costs, order[place], order[place + 1..])
  }

  claim never panics

  var kept = order[..place].list(), late: List<Size> = [order[place]], is_cheaper = false
  spec later = order[place + 1..]
  prove kept + late + later == order
  for at, task in order[place + 1..] {
    invariant is_permutation(kept + late + later[at..], order)
      and are_in(costs, late)
      and kept.size + late.size == place + 1 + at
    invariant cost_of(costs, kept + late + later[at..]) + Int(is_cheaper) <= cost_of(costs, order)

    invariant late == followers_of(costs, order[place], later[..at])
    invariant is_cheaper or has_to_assume(costs, order[place], later[..at])

    proof one_more_follows(costs, order[place], later, at)
    prove later[at..] == [task] + later[at + 1..]
    if late.any(source => costs.rows[task][source] > 0) {
      prove kept + late + later[at..] == kept + (late + [task]) + later[at + 1..]
      late.push(task)
    } else {
      proof overtaking(costs, kept, late, task, later[at + 1..])
      kept.push(task)
      is_cheaper = is_cheaper or late.any(other => costs.rows[other][task] > 0)
    }
  }

  if is_cheaper { kept + late } else { none }
}
