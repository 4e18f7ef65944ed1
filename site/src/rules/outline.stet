// The plan as people read it, with names for its tasks and letters for its boxes.
part proofs/outline

import ./groups { Group }
import ./marks { Mark, are_row_by_row }
import ./names { Named, Names }
import ./plan { Plan }

// A box, which the page calls a loop. `number` counts the boxes from 0, in working order.
pub data Loop { number: Size, group: Group }

// A to Z, and then AA, AB and so on. The largest project has 40 loops.
pub fn Loop.letter(self) -> Text {
  last = Char(u8(65 + @number % 26))
  if @number < 26 { "{last}" } else { "A{last}" }
}

pub fn Loop.hue(self) -> Int { @number % 4 }

pub data Stage { key number: Int, groups: List<Group>, start: Size, end: Size }

pub fn loops_of(plan: Plan) -> List<Loop> {
  // Each group of several tasks is a loop, and nothing else is.
  claim result.map(it => it.group) == plan.groups.filter(group => group.end - group.start > 1)
  claim every number, it in result { it.number == number }

  // No assumption is left without a loop to be listed under.
  claim every mark in plan.assumptions {
    any it in result { it.group.holds(mark.row) and it.group.holds(mark.column) }
  }

  boxes = plan.groups.filter(group => group.is_box())
  List.filled_by(boxes.size, number => Loop { number, group: boxes[number] })
}

pub fn loop_at(plan: Plan, place: Size) -> Loop? {
  claim if result is some(own) { own.group.holds(place) and loops_of(plan).has(own) }
  claim (result is none) == every it in loops_of(plan) { not it.group.holds(place) }

  loops_of(plan).first_where(it => it.group.holds(place))
}

// A loop, with the assumptions that break it.
pub data Section { own: Loop, assumptions: List<Mark> }

pub fn sections_of(plan: Plan) -> List<Section> {
  claim result.map(section => section.own) == loops_of(plan)

  // Going through the sections meets each assumption once, in order, under the loop that it's in.
  claim result.flat_map(section => section.assumptions) == plan.assumptions
  claim every section in result {
    every mark in section.assumptions {
      section.own.group.holds(mark.row) and section.own.group.holds(mark.column)
    }
  }

  sections = loops_of(plan).map(own => Section {
    own,
    assumptions: plan.assumptions.filter(mark => own.group.holds(mark.row)),
  })

  proof groups_are_apart(plan)
  proof loops_hold_their_assumptions(plan)

  // Each section's loop is one of the groups, so that lemma applies to it.
  prove every section in sections { plan.groups.has(section.own.group) }
  proof sections_join_up(sections, plan.assumptions)
  sections
}

// Whether the stage has this number, has only groups of that stage, and spans just their places.
spec fn is_stage(stage: Stage, number: Int) -> Bool {
  stage.number == number
    and (every group in stage.groups { group.stage == number })
    and stage.groups.first()?.start == stage.start
    and stage.groups.last()?.end == stage.end
}

pub fn stages_of(plan: Plan) -> List<Stage> {
  // Going through the stages meets each group once, in working order, under its own stage's number.
  claim result.flat_map(stage => stage.groups) == plan.groups
  claim every i, stage in result { is_stage(stage, i + 1) }

  var stages = List<Stage>()
  for at, group in plan.groups {
    invariant stages.flat_map(stage => stage.groups) == plan.groups[..at]
    invariant every i, stage in stages { is_stage(stage, i + 1) }
    invariant stages.size == if at == 0 { 0 } else { plan.groups[at - 1].stage }

    if stages.last()?.number != group.stage {
      stages.push(Stage { number: group.stage, groups: [], start: group.start, end: group.end })
    }

    edit stage = stages[stages.size - 1]
    stage.groups.push(group)
    stage.end = group.end
  }

  stages
}

// The task at this place in the working order.
pub fn named_at(names: Names, plan: Plan, place: Size) -> Named? {
  names.all.get(try plan.order.get(place))
}

// The names of the tasks whose results are assumed by the task at this place, each with a flag if
// that assumption is ruled out.
pub fn assumed_at(names: Names, plan: Plan, place: Size) -> List<Text> {
  claim every mark in plan.marks {
    if mark.row == place and mark.column > place {
      name = names.of(mark.cell.source)
      if mark.link.answer == :refused { result.has("{name} (ruled out)") } else { result.has(name) }
    }
  }

  claim result.size == plan.marks.count(mark => mark.row == place and mark.column > place)

  plan.assumptions.filter(mark => mark.row == place).map(mark => {
    name = names.of(mark.cell.source)
    if mark.link.answer == :refused { "{name} (ruled out)" } else { name }
  })
}

// The names of the tasks that assumed the results of the task at this place, in working order.
pub fn checked_at(names: Names, plan: Plan, place: Size) -> List<Text> {
  claim every mark in plan.marks {
    if mark.column == place and mark.row < place { result.has(names.of(mark.cell.task)) }
  }

  claim result.size == plan.marks.count(mark => mark.column == place and mark.row < place)

  plan.assumptions.filter(mark => mark.column == place).map(mark => names.of(mark.cell.task))
}

test "loops are lettered past Z" {
  group = Group { start: 0, end: 2, stage: 1 }
  expect [0, 25, 26, 39].map(number => Loop { number, group }.letter()) == ["A", "Z", "AA", "AN"]
}
