// Lines the tasks up by stage, and cuts that line into boxes.
import ./indexes { indexes }

// The tasks at the places `start..end`. It's a box, or else one task that's in no circle.
pub data Group { key start: Size, end: Size, stage: Int }

pub fn Group.holds(self, place: Size) -> Bool { @start <= place < @end }

pub fn Group.is_box(self) -> Bool { @end - @start > 1 }

// Whether the groups cover the places `0..size` in order, with no gap or overlap.
pub spec fn are_end_to_end(groups: [Group], size: Int) -> Bool {
  (groups.last()?.end else 0) == size and every i, group in groups {
    group.start < group.end <= size and group.start == if i == 0 { 0 } else { groups[i - 1].end }
  }
}

// Whether the stages are numbered 1, 2, 3 and so on, with none left out.
pub spec fn are_in_stages(groups: [Group]) -> Bool {
  every i, group in groups {
    if i == 0 { group.stage == 1 } else { 0 <= group.stage - groups[i - 1].stage <= 1 }
  }
}

// What decides a task's place: first its stage, then its box, and then its rank in that box.
pub data Standing { stage: Int, leader: Size, rank: Size }

pub spec fn is_lined_up(standings: [Standing]) -> Bool {
  every b, later in standings {
    every earlier in standings[..b] {
      earlier.stage < later.stage
        or (earlier.stage == later.stage and earlier.leader <= later.leader)
    }
  }
}

// Returns the tasks' indexes in working order.
pub fn line_up(standings: [Standing]) -> List<Size> {
  claim result.size == standings.size
  claim every task in result { task < standings.size }
  claim every task in 0..standings.size {
    any listed in result { listed == task }
  }

  claim every later in 0..result.size {
    every earlier in 0..later { result[earlier] != result[later] }
  }

  claim is_lined_up(result.map(task => standings[task]))
  claim every later, second in result {
    every first in result[..later] {
      (a, b) = (standings[first], standings[second])
      if a.stage == b.stage and a.leader == b.leader { a.rank <= b.rank }
    }
  }

  indexes(standings.size)
    .sorted_by(task => (standings[task].stage, standings[task].leader, standings[task].rank))
}

// Cuts the line wherever the leader changes.
pub fn cut(line: [Standing]) -> List<Group> {
  proved require is_lined_up(line)
  proved require every a in line {
    every b in line {
      if a.leader == b.leader { a.stage == b.stage }
    }
  }

  claim are_end_to_end(result, line.size)
  claim every place in 0..line.size {
    any group in result { group.holds(place) }
  }

  claim every group in result { is_whole(line, group) }

  var groups = List<Group>(), start = 0
  for place, standing in line {
    invariant start <= place
      and are_end_to_end(groups, start)
      and (start < line.size or place == line.size)

    // So far, the leader of the open group has appeared only since `start`.
    invariant if start < line.size {
      every at in 0..min(place + 1, line.size) {
        (line[at].leader == line[start].leader) == (at >= start)
      }
    }

    end = place + 1
    if end < line.size and line[end].leader == standing.leader { continue }
    groups.push(Group { start, end, stage: standing.stage })
    start = end
  }

  groups
}

// Whether the group has all the tasks of one leader and no others, and is in their stage.
pub spec fn is_whole(line: [Standing], group: Group) -> Bool {
  group.start < line.size
    and group.stage == line[group.start].stage
    and every place, standing in line {
      group.holds(place) == (standing.leader == line[group.start].leader)
    }
}
