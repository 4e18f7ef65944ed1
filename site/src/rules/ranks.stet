// What it costs to replace a link with an assumption, and so which task of a box goes first.
import ./project { Cell, Link, Project }
import ./reach { Relation }
import ./sequence { Costs, best_order, indexes }

// Which task needs which by a link that isn't agreed, whether it's open or ruled out.
pub fn unagreed_needs_of(project: Project) -> Relation {
  claim result.size() == project.size()
  claim every a, task in project.tasks {
    every b, source in project.tasks {
      result.has(a, b)
        == (project.links.get(Cell { task: task.id, source: source.id })?.answer
          is some(:open | :refused))
    }
  }

  Relation.of(project.size(), (task, source) => {
    project.links.get(project.cell(task, source)) is some(link) and link.answer != :agreed
  })
}

// Each task's position within its own box.
pub fn ranks(project: Project, leader_of: [Size]) -> List<Size> {
  claim result.size == leader_of.size

  var rank_of = List.filled(leader_of.size, Size(0))
  for leader in 0..leader_of.size {
    members = indexes(leader_of.size).filter(task => leader_of[task] == leader)
    costs = costs_within(project, members, cost)
    undiscounted = costs_within(project, members, undiscounted_cost)
    for rank, member in best_order(costs, undiscounted) { rank_of[members[member]] = rank }
  }

  rank_of
}

fn costs_within(project: Project, members: [Size], price: fn(Link) -> Int) -> Costs {
  Costs.of(members.size, (a, b) => {
    link = project.links.get(project.cell(members[a], members[b])) else return 0
    price(link)
  })
}

// An assumption that the client has agreed to is nearly free.
fn cost(link: Link) -> Int {
  if link.answer == :agreed { 1 } else { undiscounted_cost(link) }
}

// One that they've refused costs more than all the other links of a full grid together.
fn undiscounted_cost(link: Link) -> Int {
  if link.answer == :refused { 1_000_000 } else { 10 * link.strength.weight }
}
