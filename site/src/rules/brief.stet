// The document to take to the client: what to confirm, and the order of work that follows from it.
import unicode
import ./exposure { exposure }
import ./groups { Group }
import ./marks { Mark }
import ./names { Names, names_of }
import ./outline { loops_of, named_at, stages_of }
import ./plan { Plan, untangle }
import ./project { Answer, Cell, Link, Project }
import ./rework { rework }
import ./schedule { Schedule, schedule_of }
import ./schedule_words { count_days, day_text, remark, span_text }

pub data Item { link: Text, wording: Text, risk: Text, status: Text }

// `lines` has one for each loop, and for each task that's in none.
pub data StageLines { key number: Int, lines: List<Text> }

// `note` introduces the stages. `schedule` has a line for each task, or none if no task has days.
pub data Brief {
  title: Text,
  summary: Text,
  items: List<Item>,
  note: Text,
  stages: List<StageLines>,
  schedule: List<Text>,
}

pub fn work_order_note(has_schedule: Bool) -> Text {
  start = if has_schedule {
    "Start each task as the schedule says"
  } else {
    "What's in one stage can go on side by side. Work through a loop in order"
  }

  "{start}, and check each assumption as soon as the task that it's about is done."
}

// Whether the item names the link's two tasks the right way round, and has its answer and wording.
spec fn says(names: Names, it: Item, cell: Cell, link: Link) -> Bool {
  it.link == "{names.of(cell.task)} starts without {names.of(cell.source)}"
    and (it.status == "Agreed") == (link.answer == :agreed)
    and (it.status == "To confirm") == (link.answer == :open)
    and (unicode.trim(link.wording).is_empty() or it.wording == unicode.trim(link.wording))
}

// Whether the text is the names of the group's tasks, in working order.
spec fn lists(names: Names, plan: Plan, text: Str, group: Group) -> Bool {
  group.start <= group.end <= plan.order.size
    and (every task in plan.order[group.start..group.end] { task < names.all.size })
    and text == plan.order[group.start..group.end].map(task => names.all[task].name).join(" → ")
}

pub fn brief(project: Project, plan: Plan) -> Brief {
  // The client sees every assumption, in order, and nothing else.
  claim result.items.size == plan.assumptions.size
  claim every i, mark in plan.assumptions {
    says(names_of(project), result.items[i], mark.cell, mark.link)
      and result.items[i].risk == risk(names_of(project), plan, schedule_of(project, plan), mark)
  }

  // They see every stage under its own number, with a line for each of its loops and other tasks.
  claim result.stages.size == stages_of(plan).size
  claim every i, stage in stages_of(plan) {
    result.stages[i].number == i + 1
      and result.stages[i].lines.size == stage.groups.size
      and every j, group in stage.groups {
        lists(names_of(project), plan, result.stages[i].lines[j], group)
      }
  }

  // They see a line for each bar of the schedule, if there is one.
  claim result.schedule == schedule_lines(names_of(project), plan, schedule_of(project, plan))

  names = names_of(project)
  schedule = schedule_of(project, plan)
  finish = if schedule is some(it) { " It finishes on {day_text(it, it.finish)}." } else { "" }
  stages = stages_of(plan).map(stage => StageLines {
    number: stage.number,
    lines: stage.groups.map(group => line(names, plan, group)),
  })

  Brief {
    title: project.label(),
    summary: summary(project, plan) + finish,
    items: plan.assumptions.map(mark => item(names, plan, schedule, mark)),
    note: work_order_note(schedule is not none),
    stages,
    schedule: schedule_lines(names, plan, schedule),
  }
}

// Nobody starts on a guess that the client wasn't told of. This goes from the project's own links
// to the brief, so it holds whatever the plan's lists are.
pub proof fn client_hears_of_every_backward_link(project: Project, row: Size, column: Size) {
  require row < column < project.size()

  plan = untangle(project)
  cell = Cell {
    task: project.tasks[plan.order[row]].id,
    source: project.tasks[plan.order[column]].id,
  }

  claim if brief(project, plan) returns document {
    if project.links.get(cell) is some(link) {
      any it in document.items { says(names_of(project), it, cell, link) }
    }
  }

  prove if project.links.has(cell) {
    any mark in plan.assumptions { mark.cell == cell and project.links.get(cell) == mark.link }
  }
}

fn summary(project: Project, plan: Plan) -> Text {
  tasks = project.size().with_noun("task", "tasks")
  stages = stages_of(plan).size.with_noun("stage", "stages")
  if plan.assumptions.is_empty() {
    return "{tasks} in {stages}, with no loops and nothing to assume."
  }

  loops = loops_of(plan).size.with_noun("loop", "loops")
  assumptions = plan.assumptions.size.with_noun("assumption", "assumptions")
  unresolved = plan.assumptions.count(mark => mark.link.answer == :refused)
  if unresolved == 0 {
    return "{tasks} in {stages}, with {loops} broken by {assumptions}."
  }

  "{tasks} in {stages}, with {loops} and {assumptions}. Ruled out and unresolved: {unresolved.with_commas()}."
}

fn line(names: Names, plan: Plan, group: Group) -> Text {
  claim lists(names, plan, result, group)

  plan.order[group.start..group.end].map(task => names.all[task].name).join(" → ")
}

fn schedule_lines(names: Names, plan: Plan, schedule: Schedule?) -> List<Text> {
  claim result.size == (schedule?.bars.size else 0)

  timed = schedule else return []
  timed.by_first_day()
    .map(bar => "{name_at(names, plan, bar.place)}: {span_text(timed, bar)}, {remark(bar)}")
}

fn item(names: Names, plan: Plan, schedule: Schedule?, mark: Mark) -> Item {
  wording = unicode.trim(mark.link.wording)
  Item {
    link: "{names.of(mark.cell.task)} starts without {names.of(mark.cell.source)}",
    wording: if wording.is_empty() { "The assumption is still to be written." } else { wording },
    risk: risk(names, plan, schedule, mark),
    status: status(mark.link.answer),
  }
}

pub fn risk(names: Names, plan: Plan, schedule: Schedule?, mark: Mark) -> Text {
  timed = schedule else return revisit(rework(plan, mark).at_risk.map(id => names.of(id)))
  found = exposure(plan, timed, mark)
  (needed, checked) = (day_text(timed, found.needed), day_text(timed, found.checked))
  dates = "Needed on {needed}, and checked after {checked}."
  cost = "That's up to {count_days(found.work)} of work, and {count_days(found.delay)} of delay."
  "{dates} {revisit(found.at_risk.map(bar => name_at(names, plan, bar.place)))} {cost}"
}

fn revisit(tasks: [Text]) -> Text { "If it's wrong, revisit {tasks.join(", ")}." }

fn name_at(names: Names, plan: Plan, place: Size) -> Text {
  named_at(names, plan, place)?.name else panic("each bar has a task")
}

table status(answer: Answer) -> Str {
  :open    => "To confirm"
  :agreed  => "Agreed"
  :refused => "Ruled out, and unresolved"
}

// The brief as plain text, to paste into an email.
pub fn Brief.plain_text(self) -> Text {
  // Nothing is lost on the way to the clipboard.
  claim every it in @items {
    result.contains(". {it.link} [{it.status}]\n   {it.wording}\n   {it.risk}\n")
  }

  claim result.bytes.ends_with(
    @stages.flat_map(stage => stage_text(stage)) + schedule_text(@schedule)
  )

  var out = "{@title}\n{@summary}\n"
  if not @items.is_empty() { out.add("\nASSUMPTIONS\n") }
  for index, it in @items {
    out.add("\n{index + 1}. {it.link} [{it.status}]\n   {it.wording}\n   {it.risk}\n")
  }

  out.add("\nWORK ORDER\n{@note}\n")
  spec head = out.bytes
  for at, stage in @stages {
    invariant out.bytes == head + @stages[..at].flat_map(done => stage_text(done))

    out.add("\nStage {stage.number}\n")
    for text in stage.lines { out.add("- {text}\n") }
  }

  if not @schedule.is_empty() { out.add("\nSCHEDULE\n") }
  for text in @schedule { out.add("- {text}\n") }
  out
}

spec fn schedule_text(lines: [Text]) -> [u8] {
  if lines.is_empty() {
    []
  } else {
    "\nSCHEDULE\n".bytes + lines.flat_map(text => "- {text}\n".bytes)
  }
}

spec fn stage_text(stage: StageLines) -> [u8] {
  "\nStage {stage.number}\n".bytes + stage.lines.flat_map(text => "- {text}\n".bytes)
}
