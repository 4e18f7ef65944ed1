// Which task of each box goes first, given what its links cost.
part proofs/ranks

import ./costs {
  Cost, Costs, assumes_only_on_circles, cost_unit, followers_of, is_order, is_tight, link_cost,
  needs_any, price, refused_units, undiscounted_cost,
}
import ./indexes { indexes }
import ./needs { needs_of }
import ./project { Cell, Link, Project, max_tasks }
import ./reach { Relation, links_are_chains, reaches }
import ./sequence { best_order }

// Whether the task at one index has a link to the task at another.
pub spec fn has_link(project: Project, task: Size, source: Size) -> Bool {
  task < project.size()
    and source < project.size()
    and project.links.has(Cell { task: project.tasks[task].id, source: project.tasks[source].id })
}

// Whether `task` is `first`, or builds on it by links that each go to a lower rank in their box.
pub spec fn builds_on(
  project: Project,
  leader_of: [Size],
  rank_of: [Size],
  task: Size,
  first: Size,
) -> Bool {
  require task < leader_of.size and rank_of.size == leader_of.size
  decreases rank_of[task]

  task == first or any source in 0..leader_of.size {
    has_link(project, task, source)
      and leader_of[source] == leader_of[task]
      and rank_of[source] < rank_of[task]
      and builds_on(project, leader_of, rank_of, source, first)
  }
}

// Whether each link of this leader's box goes to a lower rank, or else to a task that builds on the
// one that it comes from.
pub spec fn assumes_only_as_needed(
  project: Project,
  leader_of: [Size],
  rank_of: [Size],
  leader: Size,
) -> Bool {
  rank_of.size == leader_of.size and every a in 0..leader_of.size {
    every b in 0..leader_of.size {
      if leader_of[a] == leader and leader_of[b] == leader and has_link(project, a, b) {
        rank_of[b] < rank_of[a] or builds_on(project, leader_of, rank_of, b, a)
      }
    }
  }
}

// Whether each of these links in this leader's box goes to a lower rank, or else lies on a circle
// of them.
pub spec fn assumes_only_circles_of(
  links: Relation,
  leader_of: [Size],
  rank_of: [Size],
  leader: Size,
) -> Bool {
  links.size() == rank_of.size == leader_of.size and every a in 0..leader_of.size {
    every b in 0..leader_of.size {
      if leader_of[a] == leader and leader_of[b] == leader and links.has(a, b) {
        rank_of[b] < rank_of[a] or reaches(links, b, a)
      }
    }
  }
}

// Each task's position within its own box.
pub fn ranks(project: Project, leader_of: [Size]) -> List<Size> {
  proved require leader_of.size == project.size()
  proved require every leader in leader_of { leader < leader_of.size }
  claim never panics
  claim result.size == leader_of.size
  claim every leader in 0..leader_of.size {
    assumes_only_as_needed(project, leader_of, result, leader)
      and assumes_only_circles_of(needs_of(project, :unagreed), leader_of, result, leader)
      and assumes_only_circles_of(needs_of(project, :refused), leader_of, result, leader)
  }

  (unagreed, refused) = (needs_of(project, :unagreed), needs_of(project, :refused))
  var rank_of = List.filled(leader_of.size, Size(0))
  for leader in 0..leader_of.size {
    // Ranking one box leaves the earlier ones as they were.
    invariant every done in 0..leader {
      assumes_only_circles_of(unagreed, leader_of, rank_of, done)
        and assumes_only_circles_of(refused, leader_of, rank_of, done)
    }

    spec before = rank_of
    rank_box(project, unagreed, refused, leader_of, leader, edit rank_of)
    proof other_boxes_stay(project, leader_of, before, rank_of, leader)
  }

  rank_of
}

// Ranks the tasks of one leader's box, and leaves the others alone.
fn rank_box(
  project: Project,
  unagreed: Relation,
  refused: Relation,
  leader_of: [Size],
  leader: Size,
  edit rank_of: List<Size>,
) {
  proved require leader_of.size == rank_of.size == project.size()
    and unagreed == needs_of(project, :unagreed)
    and refused == needs_of(project, :refused)
  claim never panics
  claim rank_of.size == leader_of.size
  claim every task, own in leader_of { own == leader or rank_of[task] == (old rank_of)[task] }
  claim assumes_only_as_needed(project, leader_of, rank_of, leader)
  claim assumes_only_circles_of(unagreed, leader_of, rank_of, leader)
  claim assumes_only_circles_of(refused, leader_of, rank_of, leader)

  members = box_of(leader_of, leader)
  costs = costs_within(project, members, link_cost)
  undiscounted = costs_within(project, members, undiscounted_cost)
  (unagreed_within, refused_within) = (unagreed.among(members), refused.among(members))
  last = last_order_within(project, members)
  order = best_order(costs, undiscounted, unagreed_within, refused_within, last)
  proof pigeonhole_in_range(order, member => member, 0, members.size)
  for member, task in members {
    invariant every other, own in leader_of {
      own == leader or rank_of[other] == (old rank_of)[other]
    }

    invariant every done in 0..member { order.get(rank_of[members[done]]) == done }

    rank_of[task] = order.find(member) else panic("an order has every task of its box")
  }

  proof tight_order_gives_ranks(project, leader_of, rank_of, leader, members, costs, order)
  proof circles_carry_over(unagreed, unagreed_within, leader_of, rank_of, leader, members, order)
  proof circles_carry_over(refused, refused_within, leader_of, rank_of, leader, members, order)
}

fn box_of(leader_of: [Size], leader: Size) -> List<Size> {
  claim never panics
  claim result.size <= leader_of.size and result.all_distinct(task => task)
  claim every task in result { task < leader_of.size and leader_of[task] == leader }
  claim every task, own in leader_of {
    if own == leader { result.has(Size(task)) }
  }

  indexes(leader_of.size).filter(task => leader_of[task] == leader)
}

// The positions in `members`, in the order that those tasks had before the last edit.
fn last_order_within(project: Project, members: [Size]) -> List<Size>? {
  proved require every task in members { task < project.size() }
  claim never panics
  claim if result is some(order) {
    order.size == members.size
      and order.all_distinct(member => member)
      and every member in order { member < members.size }
  }

  places = try project.last_places()
  indexes(members.size).sorted_by(member => places[members[member]])
}

fn costs_within(project: Project, members: [Size], cost_of: fn(Link) -> Cost) -> Costs {
  proved require members.size <= max_tasks and every task in members { task < project.size() }
  claim never panics

  Costs.of(members.size, (a, b) => {
    link = project.links.get(project.cell(members[a], members[b])) else return 0
    cost_of(link)
  })
}
