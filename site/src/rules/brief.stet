// The document to take to the client: what to confirm, and the order of work that follows from it.
import unicode
import ./groups { Group }
import ./marks { Mark }
import ./outline { loops_of, stages_of }
import ./plan { Plan }
import ./project { Answer, Project }
import ./rework { rework }

pub data Item { link: Text, wording: Text, risk: Text, status: Text }

// `lines` has one for each loop, and for each task that's in none.
pub data StageLines { key number: Int, lines: List<Text> }

pub data Brief { title: Text, summary: Text, items: List<Item>, stages: List<StageLines> }

pub const work_order_note = "What's in one stage can go on side by side. Work through a loop in order, and check its assumptions before moving on."

pub fn brief(project: Project, plan: Plan) -> Brief {
  // The client sees every assumption.
  claim result.items.size == plan.assumptions.size

  stages = stages_of(plan).map(stage => StageLines {
    number: stage.number,
    lines: stage.groups.map(group => line(project, plan, group)),
  })

  Brief {
    title: project.label(),
    summary: summary(project, plan),
    items: plan.assumptions.map(mark => item(project, plan, mark)),
    stages,
  }
}

fn summary(project: Project, plan: Plan) -> Text {
  tasks = project.size().with_noun("task", "tasks")
  stages = stages_of(plan).size.with_noun("stage", "stages")
  if plan.assumptions.is_empty() {
    return "{tasks} in {stages}, with no loops and nothing to assume."
  }

  loops = loops_of(plan).size.with_noun("loop", "loops")
  "{tasks} in {stages}, with {loops} broken by {plan.assumptions.size.with_noun("assumption", "assumptions")}."
}

fn line(project: Project, plan: Plan, group: Group) -> Text {
  plan.order[group.start..group.end].map(task => project.tasks[task].label()).join(" → ")
}

fn item(project: Project, plan: Plan, mark: Mark) -> Item {
  wording = unicode.trim(mark.link.wording)
  Item {
    link: "{project.name_of(mark.cell.task)} starts without {project.name_of(mark.cell.source)}",
    wording: if wording.is_empty() { "The assumption is still to be written." } else { wording },
    risk: risk(project, plan, mark),
    status: status(mark.link.answer),
  }
}

pub fn risk(project: Project, plan: Plan, mark: Mark) -> Text {
  names = rework(plan, mark).at_risk.map(id => project.name_of(id))
  "If it's wrong, revisit {names.join(", ")}."
}

table status(answer: Answer) -> Str {
  :open    => "To confirm"
  :agreed  => "Agreed"
  :refused => "Ruled out, and unresolved"
}

// The brief as plain text, to paste into an email.
pub fn Brief.plain_text(self) -> Text {
  var out = "{@title}\n{@summary}\n"
  if not @items.is_empty() { out.add("\nASSUMPTIONS\n") }
  for index, it in @items {
    out.add("\n{index + 1}. {it.link} [{it.status}]\n   {it.wording}\n   {it.risk}\n")
  }

  out.add("\nWORK ORDER\n{work_order_note}\n")
  for stage in @stages {
    out.add("\nStage {stage.number}\n")
    for text in stage.lines { out.add("- {text}\n") }
  }

  out
}
