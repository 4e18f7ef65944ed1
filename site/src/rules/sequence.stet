// Chooses an order for the tasks of one box, so that its backward links cost as little as they can.
// How cheap an order the search finds for a large box is only tested.
part proofs/sequence

import random
import ./costs {
  Costs, are_in, cost_of, cost_unit, favors_agreed, followers_of, has_links, has_no_self_links,
  has_to_assume, is_cheapest, is_order, is_part, is_tight, price,
}
import ./exact_order { exact_limit, exact_order }
import ./polish { cheapest_is_tight, is_improved, polished, settled }
import ./project { max_tasks }
import ./reach { Relation, chains_join_at, links_are_chains, reaches }

const shakes = 40
const moves_per_shake = 3

// `undiscounted` is what the costs were before any assumption was agreed. A large box is searched
// by those first, so that agreeing to an assumption doesn't send the search down another path.
// A link of `unagreed` is left pointing backward only if it lies on a circle of such links.
pub fn best_order(costs: Costs, undiscounted: Costs, unagreed: Relation) -> List<Size> {
  proved require undiscounted.size() == costs.size() and has_no_self_links(costs)
  proved require favors_agreed(costs, unagreed)
  claim terminates
  claim never panics
  claim is_order(costs, result) and is_tight(costs, result)
  claim if costs.size() <= exact_limit { is_cheapest(costs, result) }
  claim every place, task in result {
    every source in result[place + 1..] {
      if task < unagreed.size() and source < unagreed.size() and unagreed.has(task, source) {
        reaches(unagreed, source, task)
      }
    }
  }

  var order = if costs.size() <= exact_limit {
    exact_order(costs)
  } else {
    polished(costs, polished(undiscounted, searched_order(undiscounted)))
  }

  spec first = order
  proof if costs.size() <= exact_limit { cheapest_is_tight(costs, order) }

  while indexes(order.size).any(at => assumes_needlessly(unagreed, order[at], order[at + 1..])) {
    invariant is_tight(costs, order) and is_improved(costs, order, first)
    decreases cost_of(costs, order)

    order = leaning_on_agreed(costs, unagreed, order)
  }

  order
}

// Polishing without the agreed links drops the assumptions that they make needless, and polishing
// with them again drops any of them that's now spare. That's always cheaper, since it lowers the
// cost of the unagreed links, and no saving in agreed ones is worth raising that.
fn leaning_on_agreed(costs: Costs, unagreed: Relation, take order: List<Size>) -> List<Size> {
  proved require favors_agreed(costs, unagreed) and are_in(costs, order)
  proved require every part: Costs {
    if has_links(part, unagreed) { not is_tight(part, order) }
  }

  claim is_permutation(result, order) and are_in(costs, result) and is_tight(costs, result)
  claim cost_of(costs, result) < cost_of(costs, order)
  claim terminates
  claim never panics

  unagreed_costs = costs.only(unagreed)
  proof unagreed_links_decide(costs, unagreed, unagreed_costs, order)
  leaner = polished(unagreed_costs, order)
  proof unagreed_links_decide(costs, unagreed, unagreed_costs, leaner)
  polished(costs, leaner)
}

// Whether `task` has a link to a later task that doesn't follow from it by forward links, so that
// it could wait for that one instead.
fn assumes_needlessly(links: Relation, task: Size, later: [Size]) -> Bool {
  proved require task < links.size()
    and later.size <= max_tasks
    and every other in later { other < links.size() }
  claim never panics
  claim every costs: Costs {
    if result and has_links(costs, links) { not has_to_assume(costs, task, later) }
  }

  claim result or every source in later {
    if task < links.size() and source < links.size() and links.has(task, source) {
      reaches(links, source, task)
    }
  }

  proof links_are_chains(links)
  var followers: List<Size> = [task]
  for at, other in later {
    invariant followers.size <= at + 1 and every follower in followers { follower < links.size() }
    invariant every costs: Costs {
      if has_links(costs, links) { followers == followers_of(costs, task, later[..at]) }
    }

    invariant every follower in followers {
      if task < links.size() and follower < links.size() { reaches(links, follower, task) }
    }

    if followers.first_where(follower => links.has(other, follower)) is some(via) {
      proof chains_join_at(links, via)
      followers.push(other)
    } else if links.has(task, other) {
      return true
    }
  }

  false
}

// Keeps shaking the best order so far and letting it settle. The seed is fixed, so the same project
// always gets the same plan.
fn searched_order(costs: Costs) -> List<Size> {
  proved require costs.size() > 0
  claim is_order(costs, result)
  claim terminates
  claim never panics

  var rng = random.new(1)
  var best = settled(costs, greedy_order(costs))
  for _ in 0..shakes {
    invariant is_order(costs, best)

    var trial = copy best
    for _ in 0..moves_per_shake {
      invariant is_order(costs, trial)

      trial.swap(rng.below(trial.size), rng.below(trial.size))
    }

    trial = settled(costs, trial)
    if costs.total(trial) < costs.total(best) { best = trial }
  }

  best
}

// Always takes the task that has the least to assume about those that are left.
fn greedy_order(costs: Costs) -> List<Size> {
  claim is_order(costs, result)
  claim terminates
  claim never panics

  var order = List<Size>(), left = indexes(costs.size())
  while left.min_by(task => costs.of_going_first(task, left)) is some(found) {
    invariant is_order(costs, order + left) and are_in(costs, left)
    decreases left.size

    next = copy found
    proof taking_one(costs, order, left, next)
    order.push(next)
    left.retain(task => task != next)
  }

  order
}

pub fn indexes(size: Size) -> List<Size> {
  claim result.size == size and every at, index in result { index == at }

  List.filled_by(size, index => Size(index))
}
