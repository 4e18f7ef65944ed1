// The plan as people read it, with names for its tasks and letters for its boxes.
import ./groups { Group }
import ./plan { Plan }
import ./project { Project }

// A box, which the page calls a loop. `number` counts the boxes from 0, in working order.
pub data Loop { number: Size, group: Group }

// A to Z, and then AA, AB and so on. The largest project has 40 loops.
pub fn Loop.letter(self) -> Text {
  last = Char(u8(65 + @number % 26))
  if @number < 26 { "{last}" } else { "A{last}" }
}

pub fn Loop.hue(self) -> Int { @number % 4 }

pub data Stage { key number: Int, groups: List<Group>, start: Size, end: Size }

pub fn loops_of(plan: Plan) -> List<Loop> {
  boxes = plan.groups.filter(group => group.is_box())
  List.filled_by(boxes.size, number => Loop { number, group: boxes[number] })
}

pub fn loop_at(plan: Plan, place: Size) -> Loop? {
  loops_of(plan).first_where(it => it.group.holds(place))
}

pub fn stages_of(plan: Plan) -> List<Stage> {
  var stages = List<Stage>()
  for group in plan.groups {
    if stages.last()?.number != group.stage {
      stages.push(Stage { number: group.stage, groups: [], start: group.start, end: group.end })
    }

    edit stage = stages[stages.size - 1]
    stage.groups.push(group)
    stage.end = group.end
  }

  stages
}

// The names of the tasks whose results are assumed by the task at this place.
pub fn assumed_at(project: Project, plan: Plan, place: Size) -> List<Text> {
  plan.assumptions.filter(mark => mark.row == place).map(mark => project.name_of(mark.cell.source))
}

test "loops are lettered past Z" {
  group = Group { start: 0, end: 2, stage: 1 }
  expect [0, 25, 26, 39].map(number => Loop { number, group }.letter()) == ["A", "Z", "AA", "AN"]
}
