// Why `stages` ends. A task's stage only ever rises, and the tasks upstream of it set a limit.
part of stages

// How many of the first `limit` tasks are upstream of this one.
spec fn count_upstream(reach: Relation, task: Size, limit: Size) -> Int {
  require task < reach.size() and limit <= reach.size()
  claim 0 <= result <= limit

  if limit == 0 { return 0 }
  last = Size(limit - 1)
  count_upstream(reach, task, last) + Int(is_downstream(reach, task, last))
}

// All that's upstream of a task's source is upstream of the task, and so is that source.
proof fn has_more_upstream(reach: Relation, task: Size, source: Size, limit: Size) {
  require task < reach.size() and source < reach.size() and limit <= reach.size()
  require is_transitive(reach) and is_downstream(reach, task, source)
  claim count_upstream(reach, task, limit)
    >= count_upstream(reach, source, limit) + Int(source < limit)

  if limit > 0 { has_more_upstream(reach, task, source, Size(limit - 1)) }
}

// Whether each stage is within its limit, and no later than another round would make it.
spec fn is_on_the_way(reach: Relation, stages: [Int]) -> Bool {
  stages.size == reach.size() and every task, stage in stages {
    1 <= stage <= count_upstream(reach, task, reach.size()) + 1
      and (stage == 1 or any source, earlier in stages {
        is_downstream(reach, task, source) and stage <= earlier + 1
      })
  }
}

proof fn round_makes_headway(reach: Relation, stages: [Int], next: [Int]) {
  spec size = reach.size()

  require is_transitive(reach)
    and is_on_the_way(reach, stages)
    and next.size == size
    and next != stages
  require every task, stage in next {
    stage >= 1
      and (every source, earlier in stages {
        if is_downstream(reach, task, source) { stage > earlier }
      })
      and (stage == 1 or any source, earlier in stages {
        is_downstream(reach, task, source) and stage == earlier + 1
      })
  }

  claim is_on_the_way(reach, next)
  claim 0 <= next.sum(stage => size + 1 - stage) < stages.sum(stage => size + 1 - stage)

  prove every task in 0..size {
    every source in 0..size {
      if is_downstream(reach, task, source) {
        count_upstream(reach, task, size) > count_upstream(reach, source, size)
      }
    }
  } by {
    has_more_upstream(reach, task, source, size)
  }
}
