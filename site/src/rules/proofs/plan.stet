// The lemmas that carry what's known of the tasks' standings over to the plan's groups and marks.
part of plan

// Whether each link stays in its box, and so in its stage, or else goes to an earlier stage.
spec fn is_staged(needs: Relation, standings: [Standing]) -> Bool {
  needs.size() == standings.size and every a, first in standings {
    every b, second in standings {
      if needs.has(a, b) {
        (first.leader == second.leader and first.stage == second.stage)
          or first.stage > second.stage
      }
    }
  }
}

// A chain to the stage just before has a link that goes there straight from the first task's box.
proof fn chains_step_down(needs: Relation, standings: [Standing]) {
  require is_staged(needs, standings)
  claim every a, first in standings {
    every b, second in standings {
      if reaches(needs, a, b) and second.stage == first.stage - 1 {
        is_held_back(needs, standings, a)
      }
    }
  } by {
    prove every chain: Chain {
      if leads(needs, chain, a, b) { is_held_back(needs, standings, a) }
    } by {
      chain_steps_down(needs, standings, chain, a, b)
    }
  }
}

proof fn chain_steps_down(
  needs: Relation,
  standings: [Standing],
  chain: Chain,
  from: Size,
  to: Size,
) {
  require is_staged(needs, standings) and leads(needs, chain, from, to)
  claim standings[to].stage <= standings[from].stage
  claim if standings[to].stage == standings[from].stage - 1 { is_held_back(needs, standings, from) }
  decreases chain.tasks.size

  if chain.tasks.size > 1 {
    chain_steps_down(needs, standings, Chain { tasks: chain.tasks[1..] }, chain.tasks[1], to)
  }
}

// Whether there's a mark at each place of the grid where the row's task needs the column's.
spec fn has_every_mark(needs: Relation, order: [Size], all_marks: [Mark]) -> Bool {
  (every task in order { task < needs.size() }) and every row, a in order {
    every column, b in order {
      if needs.has(a, b) {
        any mark in all_marks { mark.row == row and mark.column == column }
      }
    }
  }
}

proof fn links_are_marked(project: Project, order: [Size], all_marks: [Mark]) {
  require is_order_of(project, order)
  require every mark in all_marks { is_faithful(project, order, mark) }
  require every cell, _ in project.links {
    any mark in all_marks { mark.cell == cell }
  }

  claim has_every_mark(needs_of(project, :any_link), order, all_marks)

  prove every row, a in order {
    every column, b in order {
      if needs_of(project, :any_link).has(a, b) {
        any mark in all_marks { mark.row == row and mark.column == column }
      }
    }
  } by {
    spec cell = Cell { task: project.tasks[a].id, source: project.tasks[b].id }
    prove project.links.has(cell)
  }
}

proof fn groups_are_earliest(
  needs: Relation,
  standings: [Standing],
  order: [Size],
  groups: [Group],
  all_marks: [Mark],
) {
  require standings.size == needs.size() and has_every_mark(needs, order, all_marks)
  require every task in 0..standings.size {
    any listed in order { listed == task }
  }

  spec line = order.map(task => standings[task])

  require every a in standings {
    every b in standings {
      if a.leader == b.leader { a.stage == b.stage }
    }
  }

  require every group in groups { is_whole(line, group) }
  require every place in 0..order.size {
    any group in groups { group.holds(place) }
  }

  require every task, standing in standings {
    standing.stage == 1 or (standing.stage > 1 and is_held_back(needs, standings, task))
  }

  claim every own in groups { is_earliest(groups, all_marks, own) } by {
    if own.stage != 1 {
      prove every row, a in order {
        every column, b in order {
          if needs.has(a, b)
              and standings[a].leader == line[own.start].leader
              and standings[b].stage == own.stage - 1 {
            is_earliest(groups, all_marks, own)
          }
        }
      } by {
        prove every other in groups {
          if other.holds(column) { other.stage == own.stage - 1 }
        }
      }
    }
  }
}

proof fn no_stage_is_empty(groups: [Group], all_marks: [Mark]) {
  require every i in 1..groups.size { groups[i - 1].stage <= groups[i].stage }
  require every own in groups { is_earliest(groups, all_marks, own) }
  claim are_in_stages(groups)
}

// Whether the tasks of each box come in the order of their ranks.
spec fn is_ranked(leader_of: [Size], rank_of: [Size], order: [Size]) -> Bool {
  leader_of.size == rank_of.size
    and (every task in order { task < rank_of.size })
    and every later, second in order {
      every earlier in 0..later {
        if leader_of[order[earlier]] == leader_of[second] {
          rank_of[order[earlier]] <= rank_of[second]
        }
      }
    }
}

proof fn assumptions_are_needed(
  project: Project,
  standings: [Standing],
  order: [Size],
  all_marks: [Mark],
) {
  spec leader_of = standings.map(it => it.leader)
  spec rank_of = standings.map(it => it.rank)

  require standings.size == project.size() and is_order_of(project, order)
  require is_ranked(leader_of, rank_of, order)
    and has_every_mark(needs_of(project, :any_link), order, all_marks)
  require every standing in standings { standing.leader < standings.size }
  require every leader in 0..standings.size {
    assumes_only_as_needed(project, leader_of, rank_of, leader)
  }

  require every mark in all_marks { is_faithful(project, order, mark) }
  require every mark in all_marks {
    if mark.row < mark.column {
      standings[order[mark.row]].leader == standings[order[mark.column]].leader
    }
  }

  claim every mark in all_marks {
    if mark.row < mark.column { follows(all_marks, mark.column, mark.row) }
  } by {
    (task, source) = (order[mark.row], order[mark.column])
    prove assumes_only_as_needed(project, leader_of, rank_of, leader_of[task])
    ranks_become_places(project, leader_of, rank_of, order, all_marks, mark.column, mark.row)
  }
}

proof fn ranks_become_places(
  project: Project,
  leader_of: [Size],
  rank_of: [Size],
  order: [Size],
  all_marks: [Mark],
  later: Size,
  earlier: Size,
) {
  require leader_of.size == project.size() and is_order_of(project, order)
  require is_ranked(leader_of, rank_of, order)
    and has_every_mark(needs_of(project, :any_link), order, all_marks)
  require later < order.size and earlier < order.size
  require builds_on(project, leader_of, rank_of, order[later], order[earlier])
  claim follows(all_marks, later, earlier)
  decreases later

  if later == earlier { return }
  prove every via, source in order {
    if has_link(project, order[later], source)
        and leader_of[source] == leader_of[order[later]]
        and rank_of[source] < rank_of[order[later]]
        and builds_on(project, leader_of, rank_of, source, order[earlier]) {
      follows(all_marks, later, earlier)
    }
  } by {
    prove via < later and needs_of(project, :any_link).has(order[later], source)
    ranks_become_places(project, leader_of, rank_of, order, all_marks, via, earlier)
  }
}
