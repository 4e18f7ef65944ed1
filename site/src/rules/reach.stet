// Who depends on whom, through any number of other tasks.
part proofs/reach

// A yes or a no for each pair of tasks, which are known by their indexes.
pub type Relation { rows: List<List<Bool>> }
  claim every row in @rows { row.size == @rows.size }

pub fn Relation.of(size: Size, holds: pure fn(Size, Size) -> Bool) -> Relation {
  claim result.size() == size
  claim every a in 0..size {
    every b in 0..size { result.has(a, b) == holds(a, b) }
  }

  Relation { rows: List.filled_by(size, a => List.filled_by(size, b => holds(a, b))) }
}

pub fn Relation.size(self) -> Size { @rows.size }

pub fn Relation.has(self, a: Size, b: Size) -> Bool { @rows[a][b] }

// The part that's between these tasks, which are then known by their positions in `members`.
pub fn Relation.among(self, members: [Size]) -> Relation {
  require every task in members { task < @size() }
  claim result.size() == members.size
  claim every a, first in members {
    every b, second in members {
      result.has(a, b) == @has(first, second)
        and if reaches(result, a, b) { reaches(self, first, second) }
    }
  }

  within = Relation.of(members.size, (a, b) => @has(members[a], members[b]))
  proof chains_carry_over(within, self, members)
  within
}

pub spec data Chain { tasks: [Size] }

// Whether the chain goes from one task to the other, with each task in it needing the next.
pub spec fn leads(needs: Relation, chain: Chain, from: Int, to: Int) -> Bool {
  tasks = chain.tasks
  tasks.size > 0
    and tasks[0] == from
    and tasks[tasks.size - 1] == to
    and (every task in tasks { task < needs.size() })
    and (every i in 1..tasks.size { needs.has(tasks[i - 1], tasks[i]) })
}

// This is what the page means by "can reach through dependencies". A task reaches itself.
pub spec fn reaches(needs: Relation, from: Int, to: Int) -> Bool {
  any chain: Chain { leads(needs, chain, from, to) }
}

// Works out which tasks reach which, by Warshall's algorithm.
pub fn closure(needs: Relation) -> Relation {
  claim result.size() == needs.size()
  claim every a in 0..needs.size() {
    every b in 0..needs.size() { result.has(a, b) == reaches(needs, a, b) }
  }

  claim has_every_link(result, needs) and is_transitive(result)

  size = needs.size()
  var reach = Relation.of(size, (a, b) => a == b or needs.has(a, b))
  proof links_are_chains(needs)
  for via in 0..size {
    invariant has_every_link(reach, needs) and has_only_chains(reach, needs)
    invariant is_joined_below(reach, via)

    proof chains_join_at(needs, via)
    reach =
      Relation.of(size, (a, b) => reach.has(a, b) or (reach.has(a, via) and reach.has(via, b)))
  }

  proof covers_every_chain(reach, needs)
  reach
}

pub spec fn is_transitive(reach: Relation) -> Bool { is_joined_below(reach, reach.size()) }

// Whether two steps that meet at any of the first `limit` tasks can be taken as one.
spec fn is_joined_below(reach: Relation, limit: Int) -> Bool {
  every via in 0..min(limit, reach.size()) {
    every a in 0..reach.size() {
      every b in 0..reach.size() {
        if reach.has(a, via) and reach.has(via, b) { reach.has(a, b) }
      }
    }
  }
}

spec fn has_every_link(reach: Relation, needs: Relation) -> Bool {
  reach.size() == needs.size() and every a in 0..needs.size() {
    every b in 0..needs.size() {
      if a == b or needs.has(a, b) { reach.has(a, b) }
    }
  }
}

spec fn has_only_chains(reach: Relation, needs: Relation) -> Bool {
  every a in 0..reach.size() {
    every b in 0..reach.size() {
      if reach.has(a, b) { reaches(needs, a, b) }
    }
  }
}
