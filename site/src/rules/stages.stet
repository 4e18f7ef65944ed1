// Which tasks belong together, and how early each can start. `reach` is always a closure.
part proofs/stages

import ./reach { Relation, is_transitive }

pub fn are_mutual(reach: Relation, a: Size, b: Size) -> Bool { reach.has(a, b) and reach.has(b, a) }

// Whether `task` depends on `source` with no way back, so that it belongs in a later stage.
pub fn is_downstream(reach: Relation, task: Size, source: Size) -> Bool {
  reach.has(task, source) and not reach.has(source, task)
}

// Gives each task the earliest stage that's after all that's upstream of it. The first stage is 1.
pub fn stages(reach: Relation) -> List<Int> {
  proved require is_transitive(reach)
  spec size = reach.size()
  claim result.size == size
  claim every a in 0..size {
    every b in 0..size {
      if is_downstream(reach, a, b) { result[a] > result[b] }
    }
  }

  claim every a in 0..size {
    every b in 0..size {
      if are_mutual(reach, a, b) { result[a] == result[b] }
    }
  }

  claim every a in 0..size {
    result[a] >= 1
      and (result[a] == 1
        or any b in 0..size { is_downstream(reach, a, b) and result[a] == result[b] + 1 })
  }

  claim terminates
  claim never panics

  // No task is downstream of itself, so each round settles at least one more stage.
  var stages = List.filled(reach.size(), 1)
  loop {
    invariant is_on_the_way(reach, stages)
    decreases stages.sum(stage => size + 1 - stage)

    next = List.filled_by(reach.size(), task => stage_after_sources(reach, stages, task))
    if next == stages { return stages }
    proof round_makes_headway(reach, stages, next)
    stages = next
  }
}

fn stage_after_sources(reach: Relation, stages: [Int], task: Size) -> Int {
  require stages.size == reach.size()
  proved require task < reach.size() and every stage in stages { stage <= reach.size() + 1 }
  claim never panics
  claim result >= 1
  claim every b in 0..reach.size() {
    if is_downstream(reach, task, b) { result > stages[b] }
  }

  claim result == 1
    or any b in 0..reach.size() { is_downstream(reach, task, b) and result == stages[b] + 1 }

  var stage = 1
  for source in 0..reach.size() {
    if is_downstream(reach, task, source) { stage = max(stage, stages[source] + 1) }
  }

  stage
}

// Names each task's box by its leader, which is the member that comes first in the list.
pub fn leaders(reach: Relation) -> List<Size> {
  proved require is_transitive(reach) and every task in 0..reach.size() { reach.has(task, task) }
  spec size = reach.size()
  claim result.size == size
  claim every a in 0..size {
    every b in 0..size { (result[a] == result[b]) == are_mutual(reach, a, b) }
  }

  List.filled_by(reach.size(), task => leader(reach, task))
}

fn leader(reach: Relation, task: Size) -> Size {
  for other in 0..task {
    if are_mutual(reach, task, other) { return other }
  }

  task
}
