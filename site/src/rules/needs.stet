// Which task needs which directly, by their indexes.
import ./project { Answer, Cell, Project }
import ./reach { Relation }

// Which links to count. One that's `unagreed` is open or ruled out.
pub type Counted = any_link | unagreed | refused

pub fn needs_of(project: Project, counted: Counted) -> Relation {
  claim result.size() == project.size()
  claim every a, task in project.tasks {
    every b, source in project.tasks {
      cell = Cell { task: task.id, source: source.id }
      result.has(a, b) == match counted {
        :any_link => project.links.has(cell)
        :unagreed => project.links.get(cell)?.answer is some(:open | :refused)
        :refused => project.links.get(cell)?.answer == :refused
      }
    }
  }

  Relation.of(project.size(), (task, source) => {
    project.links.get(project.cell(task, source)) is some(link) and counts(counted, link.answer)
  })
}

table counts(counted: Counted, answer: Answer) -> Bool {
  :any_link | _                 => true
  :unagreed | :open or :refused => true
  :refused  | :refused          => true
  _         | _                 => false
}
