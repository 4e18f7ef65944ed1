// Why `exact_order` finds a cheapest order. A set of tasks is a number with a bit for each.
part of exact_order

spec fn has_task(set: Int, task: Size) -> Bool { (set & (1 << task)) != 0 }

// Those of the first `size` tasks that are in the set.
spec fn members_of(size: Size, set: Int) -> [Size] {
  claim result.size <= size
  claim every task in result { task < size and has_task(set, task) }
  claim result.all_distinct(task => task)
  decreases size

  if size == 0 { return [] }
  last = Size(size - 1)
  members_of(last, set) + if has_task(set, last) { [last] } else { [] }
}

// The least that the set can cost if `task` goes first, going by the table for smaller sets.
spec fn cost_from(costs: Costs, least: [Int], set: Int, task: Size) -> Int {
  members_of(costs.size(), set).sum(source => price(costs, task, source))
    + (least.get(set - (1 << task)) else 0)
}

// Whether the tables have the best task to begin this set with, and what it then costs.
spec fn is_solved(costs: Costs, least: [Int], opener: [Size], set: Int) -> Bool {
  members = members_of(costs.size(), set)
  0 <= set < min(least.size, opener.size)
    and members.has(opener[set])
    and least[set] == cost_from(costs, least, set, opener[set])
    and every task in members { least[set] <= cost_from(costs, least, set, task) }
}

// The order that the table of openers gives for a set.
spec fn unwound(opener: [Size], set: Int) -> [Size] {
  decreases max(set, 0)

  if not (0 < set < opener.size) { return [] }
  [opener[set]] + unwound(opener, set - (1 << opener[set]))
}

proof fn members_are_listed(tasks: [Size], set: Int) {
  require tasks.size <= exact_limit and every at, task in tasks { task == at }
  claim tasks.filter(task => (set & (1 << task)) != 0) == members_of(tasks.size, set)

  if tasks.size > 0 { members_are_listed(tasks[..tasks.size - 1], set) }
}

proof fn set_has_a_member(size: Size, set: Int) {
  require size <= exact_limit and 0 < set < 1 << size
  claim members_of(size, set).size > 0

  last = Size(size - 1)
  if has_task(set, last) { return }
  set_has_a_member(last, set)
}

proof fn clearing_a_bit(set: Int, task: Size, other: Size) {
  require 0 <= set < 1 << exact_limit and task < exact_limit and other < exact_limit
  require has_task(set, task)
  claim set - (1 << task) >= 0 by bits
  claim has_task(set - (1 << task), other) == (has_task(set, other) and other != task) by bits
}

proof fn without_task(size: Size, set: Int, task: Size) {
  require size <= exact_limit and 0 <= set < 1 << exact_limit and task < exact_limit
  require has_task(set, task)

  spec rest = set - (1 << task)
  claim 0 <= rest < set
  claim if task < size {
    is_permutation(members_of(size, set), [task] + members_of(size, rest))
  } else {
    members_of(size, set) == members_of(size, rest)
  }

  if size == 0 { return }
  clearing_a_bit(set, task, Size(size - 1))
  without_task(Size(size - 1), set, task)
}

// Solving one more set leaves the smaller ones solved.
proof fn stays_solved(
  costs: Costs,
  least_before: [Int],
  opener_before: [Size],
  least: [Int],
  opener: [Size],
  set: Int,
) {
  require 0 < set < least.size
    and least.size == opener.size == least_before.size == opener_before.size
  require every done in 0..set {
    least[done] == least_before[done] and opener[done] == opener_before[done]
  }

  require every done in 1..set { is_solved(costs, least_before, opener_before, done) }

  spec members = members_of(costs.size(), set)

  require members.has(opener[set])
    and least[set] == cost_from(costs, least_before, set, opener[set])
  require every task in members { least[set] <= cost_from(costs, least_before, set, task) }

  claim every done in 1..set + 1 { is_solved(costs, least, opener, done) } by {
    prove every task: Size {
      cost_from(costs, least, done, task) == cost_from(costs, least_before, done, task)
    }
  }
}

proof fn members_of_extremes(size: Size, all: Size) {
  require size <= all <= exact_limit
  claim members_of(size, 0).size == 0 and members_of(size, (1 << all) - 1).size == size

  if size == 0 { return }
  last = Size(size - 1)
  members_of_extremes(last, all)
}

spec fn are_solved(costs: Costs, least: [Int], opener: [Size]) -> Bool {
  costs.size() <= exact_limit
    and has_no_self_links(costs)
    and least.size == 1 << costs.size()
    and opener.size == least.size
    and least[0] == 0
    and every set in 1..least.size { is_solved(costs, least, opener, set) }
}

// What a set costs if `first` goes before the others, in any order of theirs.
proof fn cost_of_opening(costs: Costs, set: Int, first: Size, others: [Size]) {
  require has_no_self_links(costs)
    and is_permutation([first] + others, members_of(costs.size(), set))
  claim cost_of(costs, [first] + others)
    == members_of(costs.size(), set).sum(source => price(costs, first, source))
      + cost_of(costs, others)
}

proof fn unwound_costs_least(costs: Costs, least: [Int], opener: [Size], set: Int) {
  require are_solved(costs, least, opener) and 0 <= set < least.size
  claim is_permutation(unwound(opener, set), members_of(costs.size(), set))
  claim cost_of(costs, unwound(opener, set)) == least[set]
  decreases set

  if set == 0 { return }
  prove is_solved(costs, least, opener, set)
  without_task(costs.size(), set, opener[set])
  rest = set - (1 << opener[set])
  unwound_costs_least(costs, least, opener, rest)

  // The whole order costs what its opener does, plus what the rest do.
  cost_of_opening(costs, set, opener[set], unwound(opener, rest))
}

proof fn none_costs_less(costs: Costs, least: [Int], opener: [Size], set: Int, order: [Size]) {
  require are_solved(costs, least, opener) and 0 <= set < least.size
  require is_permutation(order, members_of(costs.size(), set))
  claim least[set] <= cost_of(costs, order)
  decreases set

  if set == 0 { return }
  prove is_solved(costs, least, opener, set)
  first = order[0]
  prove order == [first] + order[1..]
  prove members_of(costs.size(), set).has(first)
  without_task(costs.size(), set, first)
  cost_of_opening(costs, set, first, order[1..])
  none_costs_less(costs, least, opener, set - (1 << first), order[1..])
}

proof fn solved_is_cheapest(costs: Costs, least: [Int], opener: [Size], everyone: Int) {
  require are_solved(costs, least, opener) and everyone == least.size - 1
  claim is_order(costs, unwound(opener, everyone)) and is_cheapest(costs, unwound(opener, everyone))

  members_of_extremes(costs.size(), costs.size())
  unwound_costs_least(costs, least, opener, everyone)
  prove every other: List<Size> {
    if is_permutation(other, unwound(opener, everyone)) { least[everyone] <= cost_of(costs, other) }
  } by {
    none_costs_less(costs, least, opener, everyone, other)
  }
}
