// Why `stages` ends. A task's stage only ever rises, and the tasks that it waits for set a limit.
part of stages

// How many of the first `limit` tasks this one waits for.
spec fn awaited(reach: Relation, task: Size, limit: Size) -> Int {
  require task < reach.size() and limit <= reach.size()
  claim 0 <= result <= limit

  if limit == 0 { return 0 }
  last = Size(limit - 1)
  awaited(reach, task, last) + Int(waits_for(reach, task, last))
}

// A task waits for all that its source does, and for that source too.
proof fn waits_for_more(reach: Relation, task: Size, source: Size, limit: Size) {
  require task < reach.size() and source < reach.size() and limit <= reach.size()
  require is_transitive(reach) and waits_for(reach, task, source)
  claim awaited(reach, task, limit) >= awaited(reach, source, limit) + Int(source < limit)

  if limit > 0 { waits_for_more(reach, task, source, Size(limit - 1)) }
}

// Whether each stage is within its limit, and no later than another round would make it.
spec fn is_on_the_way(reach: Relation, stages: [Int]) -> Bool {
  stages.size == reach.size() and every task, stage in stages {
    1 <= stage <= awaited(reach, task, reach.size()) + 1
      and (stage == 1 or any source, earlier in stages {
        waits_for(reach, task, source) and stage <= earlier + 1
      })
  }
}

proof fn round_makes_headway(reach: Relation, stages: [Int], next: [Int]) {
  spec size = reach.size()

  require is_transitive(reach)
    and is_on_the_way(reach, stages)
    and next.size == size
    and next != stages
  require every task, stage in next {
    stage >= 1
      and (every source, earlier in stages {
        if waits_for(reach, task, source) { stage > earlier }
      })
      and (stage == 1 or any source, earlier in stages {
        waits_for(reach, task, source) and stage == earlier + 1
      })
  }

  claim is_on_the_way(reach, next)
  claim 0 <= next.sum(stage => size + 1 - stage) < stages.sum(stage => size + 1 - stage)

  prove every task in 0..size {
    every source in 0..size {
      if waits_for(reach, task, source) {
        awaited(reach, task, size) > awaited(reach, source, size)
      }
    }
  } by {
    waits_for_more(reach, task, source, size)
  }
}
