// Chooses an order for the tasks of one box, so that its backward links cost as little as they can.
// The search for a cheap order is only tested, since the plan's rules hold whatever it finds.
part proofs/exact_order
part proofs/sequence

import random
import ./project { max_tasks }
import ./reach { Relation, chains_join_at, links_are_chains, reaches }

// The exact search doubles in time with each task, and it runs after every stroke of the brush.
pub const exact_limit = 12

// Every link that isn't agreed costs a multiple of this, which is more than a full grid of 1s.
pub const cost_unit = max_tasks * max_tasks

const shakes = 40
const moves_per_shake = 3

// A full grid of these adds up without overflow.
pub type Cost = Int where 0 <= it <= 1_000_000_000_000

// `rows[task][source]` is the cost of doing `task` before `source`, which is 0 if it doesn't need
// it.
pub type Costs { rows: List<List<Cost>> }
  claim @rows.size <= max_tasks and every row in @rows { row.size == @rows.size }

pub fn Costs.of(size: Size, cost: fn(Size, Size) -> Cost) -> Costs {
  proved require size <= max_tasks
  claim result.size() == size
  claim every task in 0..size {
    every source in 0..size { price(result, task, source) == cost(task, source) }
  }

  Costs { rows: List.filled_by(size, task => List.filled_by(size, source => cost(task, source))) }
}

pub fn Costs.size(self) -> Size { @rows.size }

pub spec fn price(costs: Costs, task: Int, source: Int) -> Int {
  claim 0 <= result <= 1_000_000_000_000

  if 0 <= task < costs.size() and 0 <= source < costs.size() { costs.rows[task][source] } else { 0 }
}

// What the backward links of an order cost together.
pub spec fn cost_of(costs: Costs, order: [Size]) -> Int {
  claim result >= 0

  first = order.first() else return 0
  order[1..].sum(source => price(costs, first, source)) + cost_of(costs, order[1..])
}

// Whether the order has each of the box's tasks exactly once.
pub spec fn is_order(costs: Costs, order: [Size]) -> Bool {
  order.size == costs.size()
    and (every task in order { task < costs.size() })
    and order.all_distinct(task => task)
}

// Whether no other order of the same tasks costs less.
pub spec fn is_cheapest(costs: Costs, order: [Size]) -> Bool {
  every other: List<Size> {
    if is_permutation(other, order) { cost_of(costs, order) <= cost_of(costs, other) }
  }
}

pub spec fn has_no_self_links(costs: Costs) -> Bool {
  every task in 0..costs.size() { price(costs, task, task) == 0 }
}

// Whether the links of `unagreed` cost whole units, and each other link no more than 1.
pub spec fn favors_agreed(costs: Costs, unagreed: Relation) -> Bool {
  unagreed.size() == costs.size() and every task in 0..costs.size() {
    every source in 0..costs.size() {
      cost = price(costs, task, source)
      if unagreed.has(task, source) { cost > 0 and cost % cost_unit == 0 } else { cost <= 1 }
    }
  }
}

// `task`, and those of the tasks after it that follow from it by forward links.
pub spec fn followers_of(costs: Costs, task: Size, later: [Size]) -> [Size] {
  claim result.first() == task

  last = later.last() else return [task]
  found = followers_of(costs, task, later[..later.size - 1])
  if needs_any(costs, last, found) { found + [last] } else { found }
}

pub spec fn needs_any(costs: Costs, task: Size, sources: [Size]) -> Bool {
  any source in sources { price(costs, task, source) > 0 }
}

// Whether each later task that `task` has a link to follows from it, so that it can't be waited
// for.
pub spec fn has_to_assume(costs: Costs, task: Size, later: [Size]) -> Bool {
  every at, source in later {
    if price(costs, task, source) > 0 {
      needs_any(costs, source, followers_of(costs, task, later[..at]))
    }
  }
}

// Whether each backward link closes a circle whose other links all point forward.
pub spec fn is_tight(costs: Costs, order: [Size]) -> Bool {
  every place, task in order { has_to_assume(costs, task, order[place + 1..]) }
}

// Whether these are some of the box's tasks, and no more than it has.
spec fn are_in(costs: Costs, tasks: [Size]) -> Bool {
  tasks.size <= costs.size() and every task in tasks { task < costs.size() }
}

fn Costs.total(self, order: [Size]) -> Int {
  proved require are_in(self, order)
  claim result == cost_of(self, order)
  claim never panics

  var total = 0
  for place, task in order { total += @of_going_first(task, order[place + 1..]) }

  total
}

fn Costs.of_going_first(self, task: Size, others: [Size]) -> Int {
  proved require task < @size() and are_in(self, others)
  claim result == others.sum(source => price(self, task, source))
  claim 0 <= result <= max_tasks * 1_000_000_000_000
  claim never panics

  others.sum(source => @rows[task][source])
}

fn Costs.only(self, links: Relation) -> Costs {
  proved require links.size() == @size()
  claim is_part(result, self, links)

  Costs.of(@size(), (task, source) => if links.has(task, source) { @rows[task][source] } else { 0 })
}

// `undiscounted` is what the costs were before any assumption was agreed. A large box is searched
// by those first, so that agreeing to an assumption doesn't send the search down another path.
// A link of `unagreed` is left pointing backward only if it lies on a circle of such links.
pub fn best_order(costs: Costs, undiscounted: Costs, unagreed: Relation) -> List<Size> {
  proved require undiscounted.size() == costs.size() and has_no_self_links(costs)
  proved require favors_agreed(costs, unagreed)
  claim terminates
  claim never panics
  claim is_order(costs, result) and is_tight(costs, result)
  claim if costs.size() <= exact_limit { is_cheapest(costs, result) }
  claim every place, task in result {
    every source in result[place + 1..] {
      if task < unagreed.size() and source < unagreed.size() and unagreed.has(task, source) {
        reaches(unagreed, source, task)
      }
    }
  }

  var order = if costs.size() <= exact_limit {
    exact_order(costs)
  } else {
    polished(costs, polished(undiscounted, searched_order(undiscounted)))
  }

  spec first = order
  proof if costs.size() <= exact_limit { cheapest_is_tight(costs, order) }

  while indexes(order.size).any(at => assumes_needlessly(unagreed, order[at], order[at + 1..])) {
    invariant is_tight(costs, order) and is_improved(costs, order, first)
    decreases cost_of(costs, order)

    order = leaning_on_agreed(costs, unagreed, order)
  }

  order
}

// Polishing without the agreed links drops the assumptions that they make needless, and polishing
// with them again drops any of them that's now spare. That's always cheaper, since it lowers the
// cost of the unagreed links, and no saving in agreed ones is worth raising that.
fn leaning_on_agreed(costs: Costs, unagreed: Relation, take order: List<Size>) -> List<Size> {
  proved require favors_agreed(costs, unagreed) and are_in(costs, order)
  proved require every part: Costs {
    if has_links(part, unagreed) { not is_tight(part, order) }
  }

  claim is_permutation(result, order) and are_in(costs, result) and is_tight(costs, result)
  claim cost_of(costs, result) < cost_of(costs, order)
  claim terminates
  claim never panics

  unagreed_costs = costs.only(unagreed)
  proof unagreed_links_decide(costs, unagreed, unagreed_costs, order)
  leaner = polished(unagreed_costs, order)
  proof unagreed_links_decide(costs, unagreed, unagreed_costs, leaner)
  polished(costs, leaner)
}

// Whether `task` has a link to a later task that doesn't follow from it by forward links, so that
// it could wait for that one instead.
fn assumes_needlessly(links: Relation, task: Size, later: [Size]) -> Bool {
  proved require task < links.size()
    and later.size <= max_tasks
    and every other in later { other < links.size() }
  claim never panics
  claim every costs: Costs {
    if result and has_links(costs, links) { not has_to_assume(costs, task, later) }
  }

  claim result or every source in later {
    if task < links.size() and source < links.size() and links.has(task, source) {
      reaches(links, source, task)
    }
  }

  proof links_are_chains(links)
  var followers: List<Size> = [task]
  for at, other in later {
    invariant followers.size <= at + 1 and every follower in followers { follower < links.size() }
    invariant every costs: Costs {
      if has_links(costs, links) { followers == followers_of(costs, task, later[..at]) }
    }

    invariant every follower in followers {
      if task < links.size() and follower < links.size() { reaches(links, follower, task) }
    }

    if followers.first_where(follower => links.has(other, follower)) is some(via) {
      proof chains_join_at(links, via)
      followers.push(other)
    } else if links.has(task, other) {
      return true
    }
  }

  false
}

// Of the cheapest orders, this is the one that's closest to how the tasks were listed. A set of
// tasks is a number with a bit for each.
fn exact_order(costs: Costs) -> List<Size> {
  proved require costs.size() <= exact_limit and has_no_self_links(costs)
  claim is_order(costs, result) and is_cheapest(costs, result)
  claim terminates
  claim never panics

  everyone = (1 << costs.size()) - 1
  var least = List.filled(everyone + 1, 0)
  var opener = List.filled(everyone + 1, Size(0))
  for set in 1..everyone + 1 {
    invariant every done in 0..set { 0 <= least[done] <= done * max_tasks * 1_000_000_000_000 }
    invariant every done in 1..set { is_solved(costs, least, opener, done) }

    members = indexes(costs.size()).filter(task => (set & (1 << task)) != 0)
    proof members_are_listed(indexes(costs.size()), set)
    proof set_has_a_member(costs.size(), set)
    prove members == members_of(costs.size(), set)
    spec (least_before, opener_before) = (least, opener)
    least[set] = Int.max_value()
    for at, task in members {
      invariant every tried in members[..at] {
        least[set] <= cost_from(costs, least_before, set, tried)
      }

      invariant if at == 0 {
        least[set] == Int.max_value()
      } else {
        members.has(opener[set])
          and least[set] == cost_from(costs, least_before, set, opener[set])
          and 0 <= least[set] <= set * max_tasks * 1_000_000_000_000
      }

      proof without_task(costs.size(), set, task)
      cost = costs.of_going_first(task, members) + least[set - (1 << task)]
      if cost < least[set] { (least[set], opener[set]) = (cost, task) }
    }

    proof stays_solved(costs, least_before, opener_before, least, opener, set)
  }

  proof solved_is_cheapest(costs, least, opener, everyone)
  var order = List<Size>(), left = everyone
  while left != 0 {
    invariant 0 <= left <= everyone and order.size <= everyone - left
    invariant order + unwound(opener, left) == unwound(opener, everyone)
    decreases left

    prove is_solved(costs, least, opener, left)
    proof without_task(costs.size(), left, opener[left])
    order.push(opener[left])
    left -= 1 << opener[left]
  }

  order
}

// Keeps shaking the best order so far and letting it settle. The seed is fixed, so the same project
// always gets the same plan.
fn searched_order(costs: Costs) -> List<Size> {
  proved require costs.size() > 0
  claim is_order(costs, result)
  claim terminates
  claim never panics

  var rng = random.new(1)
  var best = settled(costs, greedy_order(costs))
  for _ in 0..shakes {
    invariant is_order(costs, best)

    var trial = copy best
    for _ in 0..moves_per_shake {
      invariant is_order(costs, trial)

      trial.swap(rng.below(trial.size), rng.below(trial.size))
    }

    trial = settled(costs, trial)
    if costs.total(trial) < costs.total(best) { best = trial }
  }

  best
}

// Always takes the task that has the least to assume about those that are left.
fn greedy_order(costs: Costs) -> List<Size> {
  claim is_order(costs, result)
  claim terminates
  claim never panics

  var order = List<Size>(), left = indexes(costs.size())
  while left.min_by(task => costs.of_going_first(task, left)) is some(found) {
    invariant is_order(costs, order + left) and are_in(costs, left)
    decreases left.size

    next = copy found
    proof taking_one(costs, order, left, next)
    order.push(next)
    left.retain(task => task != next)
  }

  order
}

// Whether the order is either a cheaper one of the same tasks, or just as it was.
spec fn is_improved(costs: Costs, order: [Size], before: [Size]) -> Bool {
  is_permutation(order, before)
    and are_in(costs, order)
    and (order == before or cost_of(costs, order) < cost_of(costs, before))
}

// Moves one task at a time to a cheaper place, until none has one.
fn settled(costs: Costs, take order: List<Size>) -> List<Size> {
  proved require are_in(costs, order)
  claim is_improved(costs, result, old order)
  claim terminates
  claim never panics

  loop {
    invariant is_improved(costs, order, old order)
    decreases cost_of(costs, order)

    spec before = order
    var has_moved = false
    for place in 0..order.size {
      invariant is_improved(costs, order, before) and (order == before) == not has_moved

      spec unmoved = order
      task = order.remove(place)
      better = cheapest_place(costs, order, task, place)
      prove unmoved == order[..place] + [task] + order[place..]
      proof cost_with_task(costs, order[..place], task, order[place..])
      proof cost_with_task(costs, order[..better], task, order[better..])
      order.insert(better, task)
      if better != place { has_moved = true }
    }

    if not has_moved { return order }
  }
}

// Where `task` should go among the others. It stays at `current` unless somewhere is cheaper.
fn cheapest_place(costs: Costs, others: [Size], task: Size, current: Size) -> Size {
  proved require are_in(costs, others) and task < costs.size() and current <= others.size
  claim result <= others.size
  claim result == current
    or added_cost(costs, others[..result], task, others[result..])
      < added_cost(costs, others[..current], task, others[current..])
  claim never panics

  var cost_at: List<Int> = [0]
  for place, other in others {
    invariant cost_at[place].abs() <= place * 1_000_000_000_000
    invariant every at, cost in cost_at {
      cost
        == added_cost(costs, others[..at], task, others[at..]) - added_cost(costs, [], task, others)
    }

    cost_at.push(cost_at[place] + costs.rows[other][task] - costs.rows[task][other])
  }

  var best = current
  for place, cost in cost_at {
    if cost < cost_at[best] { best = place }
  }

  best
}

// Settles the order, and drops each backward link that isn't needed to break a circle. Such a link
// turns forward when its task is put off, along with all that follows from that task.
fn polished(costs: Costs, take order: List<Size>) -> List<Size> {
  proved require are_in(costs, order)
  claim is_improved(costs, result, old order) and is_tight(costs, result)
  claim terminates
  claim never panics

  loop {
    invariant is_improved(costs, order, old order)
    decreases cost_of(costs, order)

    order = settled(costs, order)
    spec before = order
    var has_moved = false
    for place in 0..order.size {
      invariant is_improved(costs, order, before) and (order == before) == not has_moved

      invariant has_moved
        or every done in 0..place { has_to_assume(costs, order[done], order[done + 1..]) }

      order = postponed(costs, order, place) else continue
      has_moved = true
    }

    if not has_moved { return order }
  }
}

// Putting a task off never turns a forward link backward, so the order is cheaper just when it
// turns a backward one forward. Otherwise this is none.
fn postponed(costs: Costs, order: [Size], place: Size) -> List<Size>? {
  proved require are_in(costs, order) and place < order.size
  claim if result is some(better) {
    is_permutation(better, order) and cost_of(costs, better) < cost_of(costs, order)
  } else {
    has_to_assume(costs, order[place], order[place + 1..])
  }

  claim never panics

  var kept = order[..place].list(), late: List<Size> = [order[place]], is_cheaper = false
  spec later = order[place + 1..]
  prove kept + late + later == order
  for at, task in order[place + 1..] {
    invariant is_permutation(kept + late + later[at..], order)
      and are_in(costs, late)
      and kept.size + late.size == place + 1 + at
    invariant cost_of(costs, kept + late + later[at..]) + Int(is_cheaper) <= cost_of(costs, order)

    invariant late == followers_of(costs, order[place], later[..at])
    invariant is_cheaper or has_to_assume(costs, order[place], later[..at])

    proof one_more_follows(costs, order[place], later, at)
    prove later[at..] == [task] + later[at + 1..]
    if late.any(source => costs.rows[task][source] > 0) {
      prove kept + late + later[at..] == kept + (late + [task]) + later[at + 1..]
      late.push(task)
    } else {
      proof overtaking(costs, kept, late, task, later[at + 1..])
      kept.push(task)
      is_cheaper = is_cheaper or late.any(other => costs.rows[other][task] > 0)
    }
  }

  if is_cheaper { kept + late } else { none }
}

pub fn indexes(size: Size) -> List<Size> {
  claim result.size == size and every at, index in result { index == at }

  List.filled_by(size, index => Size(index))
}
