// Chooses an order for the tasks of one box, so that its backward links cost as little as they can.
// How cheap an order the search finds for a large box is only tested.
part proofs/sequence

import random
import ./costs {
  Costs, are_in, assumes_only_on_circles, come_first, cost_of, cost_unit, followers_of, has_links,
  has_no_self_links, has_to_assume, is_cheapest, is_order, is_part, is_tight, price, refused_units,
}
import ./exact_order { exact_limit, exact_order }
import ./indexes { indexes }
import ./polish { cheapest_is_tight, is_improved, polished, settled }
import ./project { max_tasks }
import ./reach { Relation, chains_join_at, links_are_chains, reaches }

const shakes = 40
const moves_per_shake = 3

// `undiscounted` is what the costs were before any assumption was agreed. A large box is searched
// by those first, so that agreeing to an assumption doesn't send the search down another path.
// A link of `unagreed` is left pointing backward only if it lies on a circle of such links, and so
// is one of `refused`. `last` is the order that the tasks were in before, if that's known.
pub fn best_order(
  costs: Costs,
  undiscounted: Costs,
  unagreed: Relation,
  refused: Relation,
  last: List<Size>?,
) -> List<Size> {
  proved require undiscounted.size() == costs.size() and has_no_self_links(costs)
  proved require come_first(costs, unagreed, 1) and come_first(costs, refused, refused_units)
  proved require if last is some(before) { is_order(costs, before) }
  claim terminates
  claim never panics
  claim is_order(costs, result) and is_tight(costs, result)
  claim if costs.size() <= exact_limit { is_cheapest(costs, result) }
  claim assumes_only_on_circles(unagreed, result) and assumes_only_on_circles(refused, result)

  // The order changes only to a cheaper one.
  claim if last is some(before) {
    result == before or cost_of(costs, result) < cost_of(costs, before)
  }

  // Remembering an order never leaves the client with more to assume.
  claim cost_of(costs, result)
    <= cost_of(costs, fresh_order(costs, undiscounted, unagreed, refused))
  claim if last is none {
    result == fresh_order(costs, undiscounted, unagreed, refused)
  }

  fresh = fresh_order(costs, undiscounted, unagreed, refused)
  kept = spared(costs, unagreed, refused, polished(costs, last else return fresh))
  proof orders_have_same_tasks(costs, kept, fresh)
  if costs.total(fresh) < costs.total(kept) { fresh } else { kept }
}

// The order that's found from the costs alone.
fn fresh_order(
  costs: Costs,
  undiscounted: Costs,
  unagreed: Relation,
  refused: Relation,
) -> List<Size> {
  proved require undiscounted.size() == costs.size() and has_no_self_links(costs)
  proved require come_first(costs, unagreed, 1) and come_first(costs, refused, refused_units)
  claim terminates
  claim never panics
  claim is_order(costs, result) and is_tight(costs, result)
  claim if costs.size() <= exact_limit { is_cheapest(costs, result) }
  claim assumes_only_on_circles(unagreed, result) and assumes_only_on_circles(refused, result)

  order = if costs.size() <= exact_limit {
    exact_order(costs)
  } else {
    polished(costs, polished(undiscounted, searched_order(undiscounted)))
  }

  proof if costs.size() <= exact_limit { cheapest_is_tight(costs, order) }
  spared(costs, unagreed, refused, order)
}

// Drops each assumption that's ruled out or not agreed, where other links would do.
fn spared(
  costs: Costs,
  unagreed: Relation,
  refused: Relation,
  take order: List<Size>,
) -> List<Size> {
  proved require come_first(costs, unagreed, 1) and come_first(costs, refused, refused_units)
  proved require are_in(costs, order) and is_tight(costs, order)
  claim terminates
  claim never panics
  claim is_improved(costs, result, old order) and is_tight(costs, result)
  claim assumes_only_on_circles(unagreed, result) and assumes_only_on_circles(refused, result)

  loop {
    // Each round keeps the order tight, and can only improve on the one that was given.
    invariant is_tight(costs, order) and is_improved(costs, order, old order)
    decreases cost_of(costs, order)

    order = sparing(costs, refused, order) else sparing(costs, unagreed, order) else return order
  }
}

// A cheaper order, if this one assumes any of these links where other links would do. Polishing by
// these alone drops that assumption, and polishing by all of them drops any other that's now spare.
fn sparing(costs: Costs, links: Relation, order: [Size]) -> List<Size>? {
  proved require come_first(costs, links, 1) or come_first(costs, links, refused_units)
  proved require are_in(costs, order)
  claim if result is some(better) {
    is_permutation(better, order)
      and is_tight(costs, better)
      and cost_of(costs, better) < cost_of(costs, order)
  } else {
    assumes_only_on_circles(links, order)
  }

  claim terminates
  claim never panics

  if not indexes(order.size).any(at => assumes_needlessly(links, order[at], order[at + 1..])) {
    return none
  }

  spec units = if come_first(costs, links, 1) { 1 } else { refused_units }
  own_costs = costs.only(links)
  prove has_links(own_costs, links) and not is_tight(own_costs, order)
  proof first_links_decide(costs, links, units, own_costs, order)
  leaner = polished(own_costs, order)
  proof first_links_decide(costs, links, units, own_costs, leaner)
  polished(costs, leaner)
}

// Whether `task` has a link to a later task that doesn't follow from it by forward links, so that
// it could wait for that one instead.
fn assumes_needlessly(links: Relation, task: Size, later: [Size]) -> Bool {
  proved require task < links.size()
    and later.size <= max_tasks
    and every other in later { other < links.size() }
  claim never panics
  claim every costs: Costs {
    if result and has_links(costs, links) { not has_to_assume(costs, task, later) }
  }

  claim result or every source in later {
    if task < links.size() and source < links.size() and links.has(task, source) {
      reaches(links, source, task)
    }
  }

  proof links_are_chains(links)
  var followers: List<Size> = [task]
  for at, other in later {
    invariant followers.size <= at + 1 and every follower in followers { follower < links.size() }
    invariant every costs: Costs {
      if has_links(costs, links) { followers == followers_of(costs, task, later[..at]) }
    }

    invariant every follower in followers {
      if task < links.size() and follower < links.size() { reaches(links, follower, task) }
    }

    if followers.first_where(follower => links.has(other, follower)) is some(via) {
      proof chains_join_at(links, via)
      followers.push(other)
    } else if links.has(task, other) {
      return true
    }
  }

  false
}

// Keeps shaking the best order so far and letting it settle. The seed is fixed, so the same project
// always gets the same plan.
fn searched_order(costs: Costs) -> List<Size> {
  proved require costs.size() > 0
  claim is_order(costs, result)
  claim terminates
  claim never panics

  var rng = random.new(1)
  var best = settled(costs, greedy_order(costs))
  for _ in 0..shakes {
    invariant is_order(costs, best)

    var trial = copy best
    for _ in 0..moves_per_shake {
      invariant is_order(costs, trial)

      trial.swap(rng.below(trial.size), rng.below(trial.size))
    }

    trial = settled(costs, trial)
    if costs.total(trial) < costs.total(best) { best = trial }
  }

  best
}

// Always takes the task that has the least to assume about those that are left.
fn greedy_order(costs: Costs) -> List<Size> {
  claim is_order(costs, result)
  claim terminates
  claim never panics

  var order = List<Size>(), left = indexes(costs.size())
  while left.min_by(task => costs.of_going_first(task, left)) is some(found) {
    invariant is_order(costs, order + left) and are_in(costs, left)
    decreases left.size

    next = copy found
    proof taking_one(costs, order, left, next)
    order.push(next)
    left.retain(task => task != next)
  }

  order
}
