// What it costs to replace a link with an assumption, what the backward links of a box cost in each
// order, and what the searches claim of an order.
import ./project { Link, Strength, max_tasks }
import ./reach { Relation, reaches }

// A full grid of these adds up without overflow.
pub const max_cost = 1_000_000_000_000

// Every link that isn't agreed costs a multiple of this, which is more than a full grid of 1s.
pub const cost_unit = max_tasks * max_tasks

// A link that's ruled out costs this many units. That's more than a full grid of open links.
pub const refused_units = 1_000_000

pub type Cost = Int where 0 <= it <= max_cost

// An assumption that the client has agreed to is nearly free: a full grid of them costs less than
// one weak link that isn't agreed.
pub fn link_cost(link: Link) -> Cost {
  if link.answer == :agreed { 1 } else { cost_unit * undiscounted_cost(link) }
}

// How many units a link costs until it's agreed.
pub fn undiscounted_cost(link: Link) -> Cost {
  if link.answer == :refused { refused_units } else { weight(link.strength) }
}

table weight(strength: Strength) -> Int {
  :weak   => 1
  :medium => 3
  :strong => 9
}

// `rows[task][source]` is the cost of doing `task` before `source`, which is 0 if it doesn't need
// it.
pub type Costs { pub readonly rows: List<List<Cost>> }
  claim @rows.size <= max_tasks and every row in @rows { row.size == @rows.size }

pub fn Costs.of(size: Size, cost: fn(Size, Size) -> Cost) -> Costs {
  proved require size <= max_tasks
  claim result.size() == size
  claim every task in 0..size {
    every source in 0..size { price(result, task, source) == cost(task, source) }
  }

  Costs { rows: List.filled_by(size, task => List.filled_by(size, source => cost(task, source))) }
}

pub fn Costs.size(self) -> Size { @rows.size }

pub fn Costs.total(self, order: [Size]) -> Int {
  proved require are_in(self, order)
  claim result == cost_of(self, order)
  claim never panics

  var total = 0
  for place, task in order { total += @of_going_first(task, order[place + 1..]) }
  total
}

pub fn Costs.of_going_first(self, task: Size, others: [Size]) -> Int {
  proved require task < @size() and are_in(self, others)
  claim result == others.sum(source => price(self, task, source))
  claim 0 <= result <= max_tasks * max_cost
  claim never panics

  others.sum(source => @rows[task][source])
}

pub fn Costs.only(self, links: Relation) -> Costs {
  proved require links.size() == @size()
  claim is_part(result, self, links)

  Costs.of(@size(), (task, source) => if links.has(task, source) { @rows[task][source] } else { 0 })
}

pub spec fn price(costs: Costs, task: Int, source: Int) -> Int {
  claim 0 <= result <= max_cost

  if 0 <= task < costs.size() and 0 <= source < costs.size() { costs.rows[task][source] } else { 0 }
}

// What the backward links of an order cost together.
pub spec fn cost_of(costs: Costs, order: [Size]) -> Int {
  claim result >= 0

  first = order.first() else return 0
  order[1..].sum(source => price(costs, first, source)) + cost_of(costs, order[1..])
}

// Whether these are some of the box's tasks, and no more than it has.
pub spec fn are_in(costs: Costs, tasks: [Size]) -> Bool {
  tasks.size <= costs.size() and every task in tasks { task < costs.size() }
}

// Whether the order has each of the box's tasks exactly once.
pub spec fn is_order(costs: Costs, order: [Size]) -> Bool {
  order.size == costs.size()
    and (every task in order { task < costs.size() })
    and order.all_distinct(task => task)
}

// Whether no other order of the same tasks costs less.
pub spec fn is_cheapest(costs: Costs, order: [Size]) -> Bool {
  every other: List<Size> {
    if is_permutation(other, order) { cost_of(costs, order) <= cost_of(costs, other) }
  }
}

pub spec fn has_no_self_links(costs: Costs) -> Bool {
  every task in 0..costs.size() { price(costs, task, task) == 0 }
}

// Whether these links cost whole multiples of `units` units, and each other link no more than
// `units`, so that no saving in the others makes up for one of these.
pub spec fn come_first(costs: Costs, links: Relation, units: Int) -> Bool {
  (units == 1 or units == refused_units)
    and links.size() == costs.size()
    and every task in 0..costs.size() {
      every source in 0..costs.size() {
        cost = price(costs, task, source)
        if links.has(task, source) {
          cost > 0 and cost % (units * cost_unit) == 0
        } else {
          cost <= units
        }
      }
    }
}

// Whether `part` has the costs of these links, and no others.
pub spec fn is_part(part: Costs, costs: Costs, links: Relation) -> Bool {
  part.size() == costs.size() == links.size() and every task in 0..costs.size() {
    every source in 0..costs.size() {
      price(part, task, source)
        == if links.has(task, source) { price(costs, task, source) } else { 0 }
    }
  }
}

// Whether just these links have a cost.
pub spec fn has_links(costs: Costs, links: Relation) -> Bool {
  costs.size() == links.size() and every task in 0..costs.size() {
    every source in 0..costs.size() { (price(costs, task, source) > 0) == links.has(task, source) }
  }
}

// `task`, and those of the tasks after it that follow from it by forward links.
pub spec fn followers_of(costs: Costs, task: Size, later: [Size]) -> [Size] {
  claim result.first() == task

  last = later.last() else return [task]
  found = followers_of(costs, task, later[..later.size - 1])
  if needs_any(costs, last, found) { found + [last] } else { found }
}

pub spec fn needs_any(costs: Costs, task: Size, sources: [Size]) -> Bool {
  any source in sources { price(costs, task, source) > 0 }
}

// Whether each later task that `task` has a link to follows from it, so that it can't be waited
// for.
pub spec fn has_to_assume(costs: Costs, task: Size, later: [Size]) -> Bool {
  every at, source in later {
    if price(costs, task, source) > 0 {
      needs_any(costs, source, followers_of(costs, task, later[..at]))
    }
  }
}

// Whether each of these links that points backward lies on a circle of them.
pub spec fn assumes_only_on_circles(links: Relation, order: [Size]) -> Bool {
  every place, task in order {
    every source in order[place + 1..] {
      if task < links.size() and source < links.size() and links.has(task, source) {
        reaches(links, source, task)
      }
    }
  }
}

// Whether each backward link closes a circle whose other links all point forward.
pub spec fn is_tight(costs: Costs, order: [Size]) -> Bool {
  every place, task in order { has_to_assume(costs, task, order[place + 1..]) }
}
