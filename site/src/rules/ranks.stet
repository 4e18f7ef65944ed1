// What it costs to replace a link with an assumption, and so which task of a box goes first.
import ./project { Cell, Link, Project, max_tasks }
import ./reach { Relation, reaches }
import ./sequence { Cost, Costs, best_order, cost_unit, indexes }

// Which task needs which by a link that isn't agreed, whether it's open or ruled out.
pub fn unagreed_needs_of(project: Project) -> Relation {
  claim result.size() == project.size()
  claim every a, task in project.tasks {
    every b, source in project.tasks {
      result.has(a, b)
        == (project.links.get(Cell { task: task.id, source: source.id })?.answer
          is some(:open | :refused))
    }
  }

  Relation.of(project.size(), (task, source) => {
    project.links.get(project.cell(task, source)) is some(link) and link.answer != :agreed
  })
}

// Each task's position within its own box. It's after each source there that it needs by an
// unagreed link, unless that link lies on a circle of them.
pub fn ranks(project: Project, leader_of: [Size]) -> List<Size> {
  proved require leader_of.size == project.size()
  proved require every leader in leader_of { leader < leader_of.size }
  claim never panics
  claim result.size == leader_of.size
  claim every a in 0..leader_of.size {
    every b in 0..leader_of.size {
      if leader_of[a] == leader_of[b] and unagreed_needs_of(project).has(a, b) {
        result[b] < result[a] or reaches(unagreed_needs_of(project), b, a)
      }
    }
  }

  unagreed = unagreed_needs_of(project)
  var rank_of = List.filled(leader_of.size, Size(0))
  for leader in 0..leader_of.size {
    invariant every a in 0..leader_of.size {
      every b in 0..leader_of.size {
        if leader_of[a] == leader_of[b] and leader_of[a] < leader and unagreed.has(a, b) {
          rank_of[b] < rank_of[a] or reaches(unagreed, b, a)
        }
      }
    }

    prove every task in indexes(leader_of.size) { task < leader_of.size }
    members = indexes(leader_of.size).filter(task => leader_of[task] == leader)
    costs = costs_within(project, members, cost)
    undiscounted = costs_within(project, members, undiscounted_cost)
    order = best_order(costs, undiscounted, unagreed.among(members))
    proof pigeonhole_in_range(order, member => member, 0, members.size)
    spec before = rank_of
    for member, task in members {
      invariant every other in 0..leader_of.size {
        leader_of[other] == leader or rank_of[other] == before[other]
      }

      invariant every done in 0..member { order.get(rank_of[members[done]]) == done }

      rank_of[task] = order.find(member) else panic("an order has every task of its box")
    }
  }

  rank_of
}

fn costs_within(project: Project, members: [Size], price: fn(Link) -> Cost) -> Costs {
  proved require members.size <= max_tasks and every task in members { task < project.size() }
  claim never panics

  Costs.of(members.size, (a, b) => {
    link = project.links.get(project.cell(members[a], members[b])) else return 0
    price(link)
  })
}

// An assumption that the client has agreed to is nearly free: a full grid of them costs less than
// one weak link that isn't agreed.
fn cost(link: Link) -> Cost {
  if link.answer == :agreed { 1 } else { cost_unit * undiscounted_cost(link) }
}

// One that they've refused costs more than all the other links of a full grid together.
fn undiscounted_cost(link: Link) -> Cost {
  if link.answer == :refused { 1_000_000 } else { 10 * link.strength.weight }
}
