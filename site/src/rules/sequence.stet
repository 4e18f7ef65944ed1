// Chooses an order for the tasks of one box, so that its backward links cost as little as they can.
// The search for a cheap order is only tested, since the plan's rules hold whatever it finds.
import random
import ./reach { Relation, chains_join_at, links_are_chains, reaches }

// The exact search doubles in time with each task, and it runs after every stroke of the brush.
pub const exact_limit = 12

const shakes = 40
const moves_per_shake = 3

// `rows[task][source]` is the cost of doing `task` before `source`, which is 0 if it doesn't need
// it.
pub type Costs { rows: List<List<Int>> }

pub fn Costs.of(size: Size, cost: fn(Size, Size) -> Int) -> Costs {
  Costs { rows: List.filled_by(size, task => List.filled_by(size, source => cost(task, source))) }
}

fn Costs.size(self) -> Size { @rows.size }

fn Costs.total(self, order: [Size]) -> Int {
  var total = 0
  for place, task in order { total += @of_going_first(task, order[place + 1..]) }
  total
}

fn Costs.of_going_first(self, task: Size, others: [Size]) -> Int {
  others.sum(source => @rows[task][source])
}

fn Costs.only(self, links: Relation) -> Costs {
  Costs.of(@size(), (task, source) => if links.has(task, source) { @rows[task][source] } else { 0 })
}

// `undiscounted` is what the costs were before any assumption was agreed. A large box is searched
// by those first, so that agreeing to an assumption doesn't send the search down another path.
// A link of `unagreed` is left pointing backward only if it lies on a circle of such links.
pub fn best_order(costs: Costs, undiscounted: Costs, unagreed: Relation) -> List<Size> {
  claim every place, task in result {
    every source in result[place + 1..] {
      if task < unagreed.size() and source < unagreed.size() and unagreed.has(task, source) {
        reaches(unagreed, source, task)
      }
    }
  }

  var order = if costs.size() <= exact_limit {
    exact_order(costs)
  } else {
    polished(costs, polished(undiscounted, searched_order(undiscounted)))
  }

  // Polishing without the agreed links drops the assumptions that they make needless, and polishing
  // with them again drops any of them that's now spare. This ends, since each round lowers the cost
  // of the unagreed links, and no saving in agreed ones is worth raising that.
  while indexes(order.size).any(at => assumes_needlessly(unagreed, order[at], order[at + 1..])) {
    order = polished(costs, polished(costs.only(unagreed), order))
  }

  order
}

// Whether `task` has a link to a later task that doesn't follow from it by forward links, so that
// it could wait for that one instead.
fn assumes_needlessly(links: Relation, task: Size, later: [Size]) -> Bool {
  claim result or every source in later {
    if task < links.size() and source < links.size() and links.has(task, source) {
      reaches(links, source, task)
    }
  }

  proof links_are_chains(links)
  var followers: List<Size> = [task]
  for other in later {
    invariant every follower in followers {
      if task < links.size() and follower < links.size() { reaches(links, follower, task) }
    }

    if followers.first_where(follower => links.has(other, follower)) is some(via) {
      proof chains_join_at(links, via)
      followers.push(other)
    } else if links.has(task, other) {
      return true
    }
  }

  false
}

// Of the cheapest orders, this is the one that's closest to how the tasks were listed. A set of
// tasks is a number with a bit for each.
fn exact_order(costs: Costs) -> List<Size> {
  everyone = (1 << costs.size()) - 1
  var least = List.filled(everyone + 1, 0)
  var opener = List.filled(everyone + 1, Size(0))
  for set in 1..=everyone {
    members = indexes(costs.size()).filter(task => (set & (1 << task)) != 0)
    least[set] = Int.max_value()
    for task in members {
      cost = costs.of_going_first(task, members) + least[set - (1 << task)]
      if cost < least[set] { (least[set], opener[set]) = (cost, task) }
    }
  }

  var order = List<Size>(), left = everyone
  while left != 0 {
    order.push(opener[left])
    left -= 1 << opener[left]
  }

  order
}

// Keeps shaking the best order so far and letting it settle. The seed is fixed, so the same project
// always gets the same plan.
fn searched_order(costs: Costs) -> List<Size> {
  var rng = random.new(1)
  var best = settled(costs, greedy_order(costs))
  for _ in 0..shakes {
    var trial = copy best
    for _ in 0..moves_per_shake { trial.swap(rng.below(trial.size), rng.below(trial.size)) }
    trial = settled(costs, trial)
    if costs.total(trial) < costs.total(best) { best = trial }
  }

  best
}

// Always takes the task that has the least to assume about those that are left.
fn greedy_order(costs: Costs) -> List<Size> {
  var order = List<Size>(), left = indexes(costs.size())
  while left.min_by(task => costs.of_going_first(task, left)) is some(found) {
    next = copy found
    order.push(next)
    left.retain(task => task != next)
  }

  order
}

// Moves one task at a time to a cheaper place, until none has one.
fn settled(costs: Costs, take order: List<Size>) -> List<Size> {
  loop {
    var has_moved = false
    for place in 0..order.size {
      task = order.remove(place)
      better = cheapest_place(costs, order, task, place)
      order.insert(better, task)
      if better != place { has_moved = true }
    }

    if not has_moved { return order }
  }
}

// Where `task` should go among the others. It stays at `current` unless somewhere is cheaper.
fn cheapest_place(costs: Costs, others: [Size], task: Size, current: Size) -> Size {
  var cost_at: List<Int> = [0]
  for place, other in others {
    cost_at.push(cost_at[place] + costs.rows[other][task] - costs.rows[task][other])
  }

  var best = current
  for place, cost in cost_at {
    if cost < cost_at[best] { best = place }
  }

  best
}

// Settles the order, and drops each backward link that isn't needed to break a circle. Such a link
// turns forward when its task is put off, along with all that follows from that task.
fn polished(costs: Costs, take order: List<Size>) -> List<Size> {
  loop {
    order = settled(costs, order)
    var has_moved = false
    for place in 0..order.size {
      order = postponed(costs, order, place) else continue
      has_moved = true
    }

    if not has_moved { return order }
  }
}

// Putting a task off never turns a forward link backward, so the order is cheaper just when it
// turns a backward one forward. Otherwise this is none.
fn postponed(costs: Costs, order: [Size], place: Size) -> List<Size>? {
  var kept = order[..place].list(), late: List<Size> = [order[place]], is_cheaper = false
  for task in order[place + 1..] {
    if late.any(source => costs.rows[task][source] > 0) {
      late.push(task)
    } else {
      kept.push(task)
      is_cheaper = is_cheaper or late.any(other => costs.rows[other][task] > 0)
    }
  }

  if is_cheaper { kept + late } else { none }
}

pub fn indexes(size: Size) -> List<Size> { List.filled_by(size, index => Size(index)) }
