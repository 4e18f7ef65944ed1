// What the cards, the work order and the brief call each task, so that no two can be confused.
import unicode
import ./direction { isolated }
import ./indexes { indexes }
import ./project { Project, Task, max_tasks, unnamed }

// The project's tasks, in the same order, under those names.
pub type Names { pub readonly tasks: List<Task> }
  // No two tasks have the same name.
  claim every later in 0..@tasks.size {
    every earlier in 0..later { @tasks[earlier].name != @tasks[later].name }
  }
  // Nor the same id.
  claim every later in 0..@tasks.size {
    every earlier in 0..later { @tasks[earlier].id != @tasks[later].id }
  }

// It's empty if there's no such task.
pub fn Names.of(self, id: Int) -> Text {
  claim every task in @tasks {
    if task.id == id { result == task.name }
  }

  @tasks.first_where(task => task.id == id)?.name else ""
}

// Tasks that share a name get their numbers. If that would give one another task's name, all do.
pub fn names_of(project: Project) -> Names {
  // Each task keeps its own name, and gets no number but its own.
  claim result.tasks.size == project.size() and every index, task in project.tasks {
    named = result.tasks[index]
    own = unnumbered(task.label())
    named.id == task.id and (named.name == own or named.name == "{own} ({index + 1})")
  }

  // Tasks with the same name are all numbered, and not just the later ones.
  claim every a, first in project.tasks {
    every b, second in project.tasks {
      if a != b and first.label() == second.label() {
        result.tasks[a].name == "{unnumbered(first.label())} ({a + 1})"
      }
    }
  }

  labels = project.tasks.map(task => unnumbered(task.label()))
  looks = labels.map(label => look_of(label))
  is_shared = looks.map(look => looks.count(other => other == look) > 1)
  numbered = List.filled_by(labels.size, index => "{labels[index]} ({index + 1})")
  would_clash =
    indexes(labels.size).any(index => is_shared[index] and looks.has(look_of(numbered[index])))

  prove every later in 0..labels.size {
    every earlier in 0..later { numbered[earlier] != numbered[later] }
  } by {
    numbers_differ(labels[earlier], earlier + 1, labels[later], later + 1)
  }

  Names {
    tasks: List.filled_by(labels.size, index => Task {
      ..project.tasks[index],
      name: if is_shared[index] or would_clash { numbered[index] } else { labels[index] },
    }),
  }
}

// Two names with different numbers differ, whatever comes before those.
proof fn numbers_differ(first: Str, a: Int, second: Str, b: Int) {
  require 1 <= a < b <= max_tasks
  claim "{first} ({a})" != "{second} ({b})"
}

// A task whose name has nothing to see counts as unnamed.
fn unnumbered(label: Str) -> Text {
  name = isolated(label)
  if look_of(name).is_empty() { unnamed } else { name }
}

// A page draws a run of spaces as one, an accent the same however it was typed, and some characters
// not at all. Those go first, since one may stand between a letter and its accent.
fn look_of(name: Str) -> Text {
  visible = unicode.split_where(name, unicode.is_default_ignorable).join("")
  unicode.words(unicode.nfc(visible)).join(" ")
}
