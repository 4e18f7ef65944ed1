// What to call a task. Only its own field and the project's JSON have `task.name`, as it was typed.
// Everywhere else uses one of these, each of which builds on the one before:
// - `label_of`, where a name stands by itself, as in the grid or a CSV file.
// - `mention_of`, where it's in a sentence about a task that's been picked out, as in the caption.
// - `names_of`, where tasks have to be told apart, as on the cards or in the brief.
part proofs/names

import unicode
import ./direction { isolated }
import ./indexes { indexes }
import ./project { Project, Task, max_tasks }

pub const unnamed = "Unnamed task"

pub fn label_of(task: Task) -> Text {
  trimmed = unicode.trim(task.name)
  if trimmed.is_empty() { unnamed } else { trimmed }
}

// The label, with any marks that it needs to keep its place in a line.
pub fn mention_of(task: Task) -> Text { isolated(label_of(task)) }

// A label may be all invisible characters. The grid has the task's number beside it, but the brief
// would have nothing to know it by.
fn visible_mention_of(task: Task) -> Text {
  mention = mention_of(task)
  if look_of(mention).is_empty() { unnamed } else { mention }
}

// A task's id, and a name that no other task goes by.
pub data Named { key id: Int, name: Text }

// It has one for each of the project's tasks, in the same order.
pub type Names { pub readonly all: List<Named> }
  // No two tasks have the same name.
  claim every later in 0..@all.size {
    every earlier in 0..later { @all[earlier].name != @all[later].name }
  }
  // Nor the same id.
  claim every later in 0..@all.size {
    every earlier in 0..later { @all[earlier].id != @all[later].id }
  }

// It's empty if there's no such task.
pub fn Names.of(self, id: Int) -> Text {
  claim every named in @all {
    if named.id == id { result == named.name }
  }

  @all.first_where(named => named.id == id)?.name else ""
}

// Tasks that share a name get their numbers. If that would give one another task's name, all do.
pub fn names_of(project: Project) -> Names {
  // Each task keeps its own name, and gets no number but its own.
  claim result.all.size == project.size() and every index, task in project.tasks {
    named = result.all[index]
    own = visible_mention_of(task)
    named.id == task.id and (named.name == own or named.name == "{own} ({index + 1})")
  }

  // Tasks with the same name are all numbered, and not just the later ones.
  claim every a, first in project.tasks {
    every b, second in project.tasks {
      if a != b and label_of(first) == label_of(second) {
        result.all[a].name == "{visible_mention_of(first)} ({a + 1})"
      }
    }
  }

  mentions = project.tasks.map(task => visible_mention_of(task))
  looks = mentions.map(mention => look_of(mention))
  is_shared = looks.map(look => looks.count(other => other == look) > 1)
  numbered = List.filled_by(mentions.size, index => "{mentions[index]} ({index + 1})")
  would_clash =
    indexes(mentions.size).any(index => is_shared[index] and looks.has(look_of(numbered[index])))

  prove every later in 0..mentions.size {
    every earlier in 0..later { numbered[earlier] != numbered[later] }
  } by {
    numbers_differ(mentions[earlier], earlier + 1, mentions[later], later + 1)
  }

  Names {
    all: List.filled_by(mentions.size, index => Named {
      id: project.tasks[index].id,
      name: if is_shared[index] or would_clash { numbered[index] } else { mentions[index] },
    }),
  }
}

// A page draws a run of spaces as one, an accent the same however it was typed, and some characters
// not at all. Those go first, since one may stand between a letter and its accent.
fn look_of(name: Str) -> Text {
  visible = unicode.split_where(name, unicode.is_default_ignorable).join("")
  unicode.words(unicode.nfc(visible)).join(" ")
}
