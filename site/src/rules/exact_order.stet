// Finds the cheapest order of a small box, by working it out for every set of its tasks.
part proofs/exact_order

import ./costs { Costs, cost_of, has_no_self_links, is_cheapest, is_order, max_cost, price }
import ./indexes { indexes }
import ./project { max_tasks }

// The exact search doubles in time with each task, and it runs after every stroke of the brush.
pub const exact_limit = 12

// Of the cheapest orders, this is the one that's closest to how the tasks were listed. A set of
// tasks is a number with a bit for each.
pub fn exact_order(costs: Costs) -> List<Size> {
  proved require costs.size() <= exact_limit and has_no_self_links(costs)
  claim is_order(costs, result) and is_cheapest(costs, result)
  claim terminates
  claim never panics

  everyone = (1 << costs.size()) - 1
  var least = List.filled(everyone + 1, 0)
  var opener = List.filled(everyone + 1, Size(0))
  for set in 1..everyone + 1 {
    invariant every done in 0..set { 0 <= least[done] <= done * max_tasks * max_cost }
    invariant every done in 1..set { is_solved(costs, least, opener, done) }

    members = indexes(costs.size()).filter(task => (set & (1 << task)) != 0)
    proof members_are_listed(indexes(costs.size()), set)
    proof set_has_a_member(costs.size(), set)
    prove members == members_of(costs.size(), set)
    spec (least_before, opener_before) = (least, opener)
    least[set] = Int.max_value()
    for at, task in members {
      invariant every tried in members[..at] {
        least[set] <= cost_from(costs, least_before, set, tried)
      }

      invariant if at == 0 {
        least[set] == Int.max_value()
      } else {
        members.has(opener[set])
          and least[set] == cost_from(costs, least_before, set, opener[set])
          and 0 <= least[set] <= set * max_tasks * max_cost
      }

      proof without_task(costs.size(), set, task)
      cost = costs.of_going_first(task, members) + least[set - (1 << task)]
      if cost < least[set] { (least[set], opener[set]) = (cost, task) }
    }

    proof stays_solved(costs, least_before, opener_before, least, opener, set)
  }

  proof solved_is_cheapest(costs, least, opener, everyone)
  var order = List<Size>(), left = everyone
  while left != 0 {
    invariant order + unwound(opener, left) == unwound(opener, everyone)
    decreases left

    prove is_solved(costs, least, opener, left)
    proof without_task(costs.size(), left, opener[left])
    order.push(opener[left])
    left -= 1 << opener[left]
  }

  order
}
