// The lemmas about chains of links. Most show that `closure` finds them all, and nothing else.
part of reach

pub proof fn links_are_chains(needs: Relation) {
  claim every a in 0..needs.size() {
    every b in 0..needs.size() {
      if a == b or needs.has(a, b) { reaches(needs, a, b) }
    }
  } by {
    prove leads(needs, Chain { tasks: if a == b { [a] } else { [a, b] } }, a, b)
  }
}

pub proof fn chains_join_at(needs: Relation, via: Size) {
  claim every a in 0..needs.size() {
    every b in 0..needs.size() {
      if reaches(needs, a, via) and reaches(needs, via, b) { reaches(needs, a, b) }
    }
  } by {
    chains_join(needs, a, via, b)
  }
}

proof fn chains_join(needs: Relation, from: Size, via: Size, to: Size) {
  require reaches(needs, from, via) and reaches(needs, via, to)
  claim reaches(needs, from, to)

  prove every first: Chain {
    every second: Chain {
      if leads(needs, first, from, via) and leads(needs, second, via, to) {
        reaches(needs, from, to)
      }
    }
  } by {
    prove leads(needs, Chain { tasks: first.tasks + second.tasks[1..] }, from, to)
  }
}

proof fn chains_carry_over(within: Relation, whole: Relation, members: [Size]) {
  require within.size() == members.size and every task in members { task < whole.size() }
  require every a, first in members {
    every b, second in members { within.has(a, b) == whole.has(first, second) }
  }

  claim every a, first in members {
    every b, second in members {
      if reaches(within, a, b) { reaches(whole, first, second) }
    }
  } by {
    prove every chain: Chain {
      if leads(within, chain, a, b) { reaches(whole, first, second) }
    } by {
      prove leads(whole, Chain { tasks: chain.tasks.map(task => members[task]) }, first, second)
    }
  }
}

proof fn covers_every_chain(reach: Relation, needs: Relation) {
  require has_every_link(reach, needs) and is_transitive(reach)
  claim every a in 0..needs.size() {
    every b in 0..needs.size() {
      if reaches(needs, a, b) { reach.has(a, b) }
    }
  } by {
    // The relation holds along a chain of any length, by induction on its first link.
    prove every chain: Chain {
      if leads(needs, chain, a, b) { reach.has(a, b) }
    } by {
      covers_chain(reach, needs, chain, a, b)
    }
  }
}

proof fn covers_chain(reach: Relation, needs: Relation, chain: Chain, from: Size, to: Size) {
  require has_every_link(reach, needs) and is_transitive(reach) and leads(needs, chain, from, to)
  claim reach.has(from, to)
  decreases chain.tasks.size

  if chain.tasks.size > 1 {
    covers_chain(reach, needs, Chain { tasks: chain.tasks[1..] }, chain.tasks[1], to)
  }
}
