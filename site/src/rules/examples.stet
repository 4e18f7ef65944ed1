// Projects to explore before starting one's own. Each lists its tasks trade by trade, as a real
// list tends to, and not in the order in which they can be done.
import ./project { Days, Project, Strength }

pub table Example | title: Str {
  library         | "Lakeside library"
  bike            | "Electric cargo bike"
}

pub fn Example.project(self) -> Project {
  match self {
    :library => build(@title, library())
    :bike => build(@title, bike())
  }
}

data Need { source: Text, strength: Strength, wording: Text }
data Row { name: Text, days: Days, needs: List<Need> }

fn task(name: Str, days: Days, take needs: List<Need> = []) -> Row { Row { name, days, needs } }

fn weak(source: Str, wording: Str = "") -> Need { Need { source, strength: :weak, wording } }

fn medium(source: Str, wording: Str = "") -> Need { Need { source, strength: :medium, wording } }

fn strong(source: Str) -> Need { Need { source, strength: :strong, wording: "" } }

fn build(title: Str, rows: [Row]) -> Project {
  var project = Project(title)
  for row in rows { _ = project.add_task(row.name) }
  for index, row in rows {
    project.set_days(project.tasks[index].id, row.days)
    for need in row.needs {
      source = rows.find_where(it => it.name == need.source) else panic("no task has this name")
      cell = project.cell(index, source)
      project.paint(cell, need.strength)
      project.set_wording(cell, need.wording)
    }
  }

  project
}

fn library() -> List<Row> {
  [
    task("Client brief", 5),
    task("Cost plan", 6, [
      medium("Finishes"), medium("Foundations"), medium("Heating"), strong("Facade"),
    ]),
    task("Planning permit", 20, [
      strong("Facade"), medium("Cost plan"), weak("Fire strategy"), weak("Site survey"),
    ]),
    task("Floor plans", 15, [
      strong("Client brief"),
      medium("Site survey"),
      weak("Structural grid", "Columns stand on a 7.2 m grid."),
      weak("Stairs and lifts", "There are two stair cores, one at each end."),
    ]),
    task("Facade", 10, [
      strong("Floor plans"),
      medium("Structural grid"),
      weak("Energy model", "No more than 40% of the south wall is glass."),
    ]),
    task("Stairs and lifts", 4, [strong("Fire strategy"), medium("Floor plans")]),
    task("Finishes", 7, [
      medium("Floor plans"),
      weak("Lighting"),
      weak("Cost plan", "Finishes may cost up to 180 a square metre."),
    ]),
    task("Foundations", 8, [strong("Structural grid"), strong("Ground report")]),
    task("Structural grid", 6, [
      strong("Floor plans"), medium("Stairs and lifts"), medium("Ground report"),
    ]),
    task("Heating", 5, [strong("Energy model"), weak("Ground report")]),
    task("Lighting", 4, [strong("Daylight study"), weak("Floor plans")]),
    task("Energy model", 6, [
      strong("Facade"),
      medium("Lighting"),
      medium("Heating", "A heat pump draws on the lake."),
    ]),
    task("Daylight study", 3, [strong("Facade"), weak("Site survey")]),
    task("Fire strategy", 5, [strong("Floor plans"), weak("Client brief")]),
    task("Site survey", 3),
    task("Ground report", 10),
  ]
}

fn bike() -> List<Row> {
  [
    task("Rider research", 10),
    task("Frame", 15, [
      strong("Cargo box"),
      medium("Battery", "The pack is 360 by 110 by 90 mm."),
      weak("Motor"),
    ]),
    task("Cargo box", 8, [
      strong("Rider research"),
      weak("Steering", "The steering rod runs under the floor."),
    ]),
    task("Steering", 6, [strong("Frame")]),
    task("Brakes", 5, [strong("Total weight"), medium("Legal limits")]),
    task("Total weight", 2, [
      strong("Frame"),
      medium("Battery"),
      medium("Cargo box"),
      weak("Brakes", "The brakes weigh 1.2 kg."),
    ]),
    task("Motor", 7, [
      medium("Legal limits"),
      medium("Rider research"),
      weak("Total weight", "Loaded, the bike weighs 200 kg at most."),
    ]),
    task("Battery", 9, [strong("Motor"), medium("Rider research")]),
    task("Firmware", 20, [
      strong("Motor"),
      medium("Legal limits"),
      weak("Display", "The display shows four levels of assistance."),
    ]),
    task("Display", 6, [medium("Firmware"), weak("Battery")]),
    task("Road trials", 15, [strong("Firmware"), strong("Brakes"), medium("Steering")]),
    task("Legal limits", 3),
  ]
}

expect Example.all.all(it => it.project().tasks.all(task => task.days is not none))
