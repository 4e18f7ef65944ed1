// Untangles a project: its tasks in working order, their boxes and stages, and what to assume.
part proofs/plan

import json
import ./groups { Group, Standing, are_end_to_end, are_in_stages, cut, is_whole, line_up }
import ./marks {
  Mark, are_row_by_row, follows, have_one_place_each, is_faithful, is_order_of, marks,
}
import ./needs { needs_of }
import ./project { Cell, Project }
import ./ranks { assumes_only_as_needed, assumes_only_circles_of, builds_on, has_link, ranks }
import ./reach { Chain, Relation, closure, leads, reaches }
import ./stages { leaders, stages }

// Only `untangle` makes one, so whatever is drawn from a plan can rely on these claims.
pub type Plan {
  pub readonly order: List<Size>,
  pub readonly groups: List<Group>,
  pub readonly marks: List<Mark>,
  pub readonly assumptions: List<Mark>,
}
  claim are_end_to_end(@groups, @order.size) and are_in_stages(@groups)
  claim are_row_by_row(@marks) and have_one_place_each(@marks)
  claim every mark in @marks {
    mark.row != mark.column and mark.row < @order.size and mark.column < @order.size
  }
  // Every link that points backward appears in the list of assumptions, and nothing else does.
  claim @assumptions == @marks.filter(mark => mark.row < mark.column)
  // Each assumption is inside a box.
  claim every mark in @assumptions {
    any group in @groups { group.holds(mark.row) and group.holds(mark.column) }
  }
  // Each one is needed, agreed or not. Its source builds on its task by links that all point
  // forward, so it closes a circle that no other assumption breaks.
  claim every mark in @assumptions { follows(@marks, mark.column, mark.row) }

// Whether the plan has a place for each of the project's tasks, and one of those at each place.
pub fn Plan.fits(self, project: Project) -> Bool {
  @order.size == project.size() and @order.all(task => task < project.size())
}

spec fn reach_each_other(project: Project, a: Size, b: Size) -> Bool {
  reaches(needs_of(project, :any_link), a, b) and reaches(needs_of(project, :any_link), b, a)
}

spec fn is_earliest(groups: [Group], all_marks: [Mark], own: Group) -> Bool {
  own.stage == 1
    or (own.stage > 1 and any mark in all_marks {
      own.holds(mark.row)
        and any other in groups { other.holds(mark.column) and other.stage == own.stage - 1 }
    })
}

pub fn untangle(project: Project) -> Plan {
  // Every project gets a plan, so none of the claims below is kept by giving up.
  claim terminates
  claim never panics

  // Reordering never changes which task depends on which.
  claim is_order_of(project, result.order)
  claim every mark in result.marks { is_faithful(project, result.order, mark) }
  claim every cell, _ in project.links {
    any mark in result.marks { mark.cell == cell }
  }

  // Tasks share a box exactly when each can reach the other through dependencies.
  claim every a, first in result.order {
    every b, second in result.order {
      (any group in result.groups { group.holds(a) and group.holds(b) })
        == reach_each_other(project, first, second)
    }
  }

  // The client is never asked to assume something that could simply have been waited for.
  claim every mark in result.assumptions {
    reach_each_other(project, result.order[mark.row], result.order[mark.column])
  }

  // Nor are they asked about a link when every circle through it has an agreed one: its source
  // leads back to its task by links that aren't agreed.
  claim every mark in result.assumptions {
    mark.link.answer == :agreed
      or reaches(needs_of(project, :unagreed), result.order[mark.column], result.order[mark.row])
  }

  // What they've ruled out is assumed only on a circle that they've ruled out all the way round.
  claim every mark in result.assumptions {
    mark.link.answer != :refused
      or reaches(needs_of(project, :refused), result.order[mark.column], result.order[mark.row])
  }

  // Nobody is told to start before what they need from outside their own box is finished.
  claim every mark in result.marks {
    every own in result.groups {
      every other in result.groups {
        if own.holds(mark.row) and other.holds(mark.column) {
          own.holds(mark.column) or other.stage < own.stage
        }
      }
    }
  }

  // Nor is anybody kept waiting: each box or task is in stage 1, or else needs something from the
  // stage just before its own.
  claim every own in result.groups { is_earliest(result.groups, result.marks, own) }

  // What follows can't see the days, the bookings or the start date, so they can't change the plan.
  grid = project.without_timing()
  prove needs_of(grid, :any_link) == needs_of(project, :any_link)
  prove needs_of(grid, :unagreed) == needs_of(project, :unagreed)
  prove needs_of(grid, :refused) == needs_of(project, :refused)
  standings = standings_of(grid)
  order = line_up(standings)
  line = order.map(task => standings[task])
  groups = cut(line)
  all_marks = marks(grid, order)
  prove every mark in all_marks {
    line[mark.row].leader == line[mark.column].leader
      or line[mark.column].stage < line[mark.row].stage
  }

  proof links_are_marked(grid, order, all_marks)
  proof groups_are_earliest(needs_of(grid, :any_link), standings, order, groups, all_marks)
  proof no_stage_is_empty(groups, all_marks)
  proof assumptions_are_needed(grid, standings, order, all_marks)
  Plan {
    order,
    groups,
    marks: all_marks,
    assumptions: all_marks.filter(mark => mark.is_backward()),
  }
}

fn standings_of(project: Project) -> List<Standing> {
  claim never panics
  claim result.size == project.size()
  claim every a, first in result {
    every b, second in result {
      (first.leader == second.leader) == reach_each_other(project, a, b)
        and (if first.leader == second.leader { first.stage == second.stage })
        and (if needs_of(project, :any_link).has(a, b) {
          first.leader == second.leader or first.stage > second.stage
        })
        and (if first.leader == second.leader and needs_of(project, :unagreed).has(a, b) {
          second.rank < first.rank or reaches(needs_of(project, :unagreed), b, a)
        })
        and (if first.leader == second.leader and needs_of(project, :refused).has(a, b) {
          second.rank < first.rank or reaches(needs_of(project, :refused), b, a)
        })
    }
  }

  claim every task, standing in result {
    standing.stage == 1
      or (standing.stage > 1 and is_held_back(needs_of(project, :any_link), result, task))
  }

  claim every leader in 0..result.size {
    assumes_only_as_needed(project, result.map(it => it.leader), result.map(it => it.rank), leader)
  }

  claim every standing in result { standing.leader < result.size }

  reach = closure(needs_of(project, :any_link))
  stage_of = stages(reach)
  leader_of = leaders(reach)
  rank_of = ranks(project, leader_of)
  prove every leader in leader_of {
    assumes_only_circles_of(needs_of(project, :unagreed), leader_of, rank_of, leader)
      and assumes_only_circles_of(needs_of(project, :refused), leader_of, rank_of, leader)
  }

  standings = List.filled_by(project.size(), task => Standing {
    stage: stage_of[task],
    leader: leader_of[task],
    rank: rank_of[task],
  })

  prove standings.map(it => it.leader) == leader_of and standings.map(it => it.rank) == rank_of
  proof chains_step_down(needs_of(project, :any_link), standings)
  standings
}

// Whether a task of this one's box has a link to a task of the stage just before.
spec fn is_held_back(needs: Relation, standings: [Standing], task: Size) -> Bool {
  require needs.size() == standings.size and task < standings.size

  any a, first in standings {
    any b, second in standings {
      needs.has(a, b)
        and first.leader == standings[task].leader
        and second.stage == standings[task].stage - 1
    }
  }
}

// A project that's saved and opened again has the same work order and the same assumptions.
pub proof fn reopens_the_same(project: Project) {
  claim if json.encode(project) returns text {
    if json.try_decode<Project>(text) returns read {
      read is some(opened) and untangle(opened) == untangle(project)
    }
  }

  maps_go_by_entries()
}

// Days, bookings and the start date never change the working order, boxes, stages or which links
// are assumed.
pub proof fn timing_changes_no_plan(before: Project, after: Project) {
  require identical(after.without_timing(), before.without_timing())
  claim untangle(after) == untangle(before)
}
