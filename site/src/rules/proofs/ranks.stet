// The lemmas that carry what's known of a box's order over to its tasks' ranks.
part of ranks

// Whether `members` are in one box, their links are what has a cost, and their ranks are their
// places in the order.
spec fn is_ranked_by(
  project: Project,
  leader_of: [Size],
  rank_of: [Size],
  members: [Size],
  costs: Costs,
  order: [Size],
) -> Bool {
  rank_of.size == leader_of.size
    and members.size == costs.size() == order.size
    and (every task in members { task < leader_of.size })
    and (every task in members { leader_of[task] == leader_of[members[0]] })
    and (every place, member in order {
      member < members.size and rank_of[members[member]] == place
    })
    and every a, task in members {
      every b, source in members { (price(costs, a, b) > 0) == has_link(project, task, source) }
    }
}

proof fn followers_build_on(
  project: Project,
  leader_of: [Size],
  rank_of: [Size],
  members: [Size],
  costs: Costs,
  order: [Size],
  place: Size,
  end: Size,
) {
  require is_ranked_by(project, leader_of, rank_of, members, costs, order)
    and place < end <= order.size
  claim every member in followers_of(costs, order[place], order[place + 1..end]) {
    member < members.size
      and rank_of[members[member]] < end
      and builds_on(project, leader_of, rank_of, members[member], members[order[place]])
  }

  decreases end

  if end == place + 1 { return }
  followers_build_on(project, leader_of, rank_of, members, costs, order, place, Size(end - 1))
  prove if needs_any(
    costs,
    order[end - 1],
    followers_of(costs, order[place], order[place + 1..end - 1]),
  ) {
    builds_on(project, leader_of, rank_of, members[order[end - 1]], members[order[place]])
  }
}

proof fn tight_order_gives_ranks(
  project: Project,
  leader_of: [Size],
  rank_of: [Size],
  leader: Size,
  members: [Size],
  costs: Costs,
  order: [Size],
) {
  require rank_of.size == leader_of.size and members.size == costs.size()
  require every task in members { task < leader_of.size and leader_of[task] == leader }
  require every task in 0..leader_of.size {
    if leader_of[task] == leader { members.has(task) }
  }

  require is_order(costs, order) and is_tight(costs, order)
  require every member, task in members { order.get(rank_of[task]) == member }
  require every a, task in members {
    every b, source in members { (price(costs, a, b) > 0) == has_link(project, task, source) }
  }

  claim assumes_only_as_needed(project, leader_of, rank_of, leader)

  prove every a, task in members {
    every b, source in members {
      if has_link(project, task, source) and rank_of[task] < rank_of[source] {
        builds_on(project, leader_of, rank_of, source, task)
      }
    }
  } by {
    (place, end) = (rank_of[task], rank_of[source])
    prove needs_any(costs, b, followers_of(costs, a, order[place + 1..end]))
    followers_build_on(project, leader_of, rank_of, members, costs, order, place, end)
  }
}

proof fn circles_carry_over(
  links: Relation,
  within: Relation,
  leader_of: [Size],
  rank_of: [Size],
  leader: Size,
  members: [Size],
  order: [Size],
) {
  require links.size() == rank_of.size == leader_of.size and within.size() == members.size
  require every task in members { task < leader_of.size }
  require every task in 0..leader_of.size {
    if leader_of[task] == leader { members.has(task) }
  }

  require every member, task in members { order.get(rank_of[task]) == member }
  require every a, task in members {
    every b, source in members {
      within.has(a, b) == links.has(task, source)
        and if reaches(within, a, b) { reaches(links, task, source) }
    }
  }

  require assumes_only_on_circles(within, order)
  claim assumes_only_circles_of(links, leader_of, rank_of, leader)

  links_are_chains(links)
}

proof fn other_boxes_stay(
  project: Project,
  leader_of: [Size],
  before: [Size],
  after: [Size],
  leader: Size,
) {
  require before.size == after.size == leader_of.size
  require every task in 0..leader_of.size {
    leader_of[task] == leader or after[task] == before[task]
  }

  require every done in 0..leader { assumes_only_as_needed(project, leader_of, before, done) }
  claim every done in 0..leader { assumes_only_as_needed(project, leader_of, after, done) }

  prove every task in 0..leader_of.size {
    every first in 0..leader_of.size {
      if leader_of[task] != leader and builds_on(project, leader_of, before, task, first) {
        builds_on(project, leader_of, after, task, first)
      }
    }
  } by {
    still_builds_on(project, leader_of, before, after, task, first)
  }
}

proof fn still_builds_on(
  project: Project,
  leader_of: [Size],
  before: [Size],
  after: [Size],
  task: Size,
  first: Size,
) {
  require task < leader_of.size and before.size == after.size == leader_of.size
  require every other in 0..leader_of.size {
    if leader_of[other] == leader_of[task] { after[other] == before[other] }
  }

  claim if builds_on(project, leader_of, before, task, first) {
    builds_on(project, leader_of, after, task, first)
  }

  decreases before[task]

  prove every source in 0..leader_of.size {
    if leader_of[source] == leader_of[task]
        and before[source] < before[task]
        and builds_on(project, leader_of, before, source, first) {
      builds_on(project, leader_of, after, source, first)
    }
  } by {
    still_builds_on(project, leader_of, before, after, source, first)
  }
}
