import random
import ./examples { Example }
import ./helpers { name_of, sketch, tangle }
import ./plan { untangle }
import ./project { Cell }

fn links_by_name(project: Project) -> List<Text> {
  project.links
    .map(
      (
        cell,
        link,
      ) => "{name_of(project, cell.task)} < {name_of(project, cell.source)}: {link.strength.name}"
    )
    .sorted()
}

fn refusal(text: Str) -> Text {
  _ = read(text) catch error { return error.reason }
  "It was read."
}

test "rows and columns are written in the same order" {
  expect write(sketch([".w.", "..s", "m.."]), [2, 0, 1])
    == "\u{feff}Sketch,C,A,B\r\nC,,2,\r\nA,,,1\r\nB,3,,\r\n"
}

test "an untangled grid reads back with the same links, whatever its tasks are called" {
  var project = Example.all[each(0..2)].project()
  project.rename_task(2, each("=SUM(A1)", "Walls, \"inner\"", "a;b;c", "Façade", "7"))
  again = read(write(project, untangle(project).order))
  expect again.title == project.title and again.size() == project.size()
  expect links_by_name(again) == links_by_name(project)
}

test "bars in the names aren't taken for the separator" {
  var project = sketch([".w", "m."])
  project.rename_task(1, each("Design | draw | check", "1|"))
  project.rename_task(2, "Build | test")
  expect read(write(project, [0, 1])) == project
}

test "a grid that's separated by semicolons, tabs or bars may have commas in its names" {
  grid = ";Walls, inner;Roof\nWalls, inner;;1\nRoof;3;\n".replace(";", each(";", "\t", "|"))
  expect links_by_name(read(grid)) == ["Roof < Walls, inner: strong", "Walls, inner < Roof: weak"]
}

type Pieces = List<u8> where it.size <= 5

// Random text seldom has what matters to a CSV file, so names are made of these.
fn awkward(pieces: Pieces) -> Text {
  choices = ["a", "B", "é", "1", "2", " ", ",", ";", "\t", "|", "\"", "'", "=", "-", "\{", "\n"]
  pieces.map(piece => choices[piece % choices.size]).join("")
}

test "any grid reads back in the order it was written, with the same names and strengths" (
  title: Pieces,
  names: List<Pieces>,
  seed: u16,
) {
  var project = tangle(names.size.clamp(1, 6), 40, seed)
  project.title = awkward(title)
  for index, name in names { project.rename_task(index + 1, awkward(name)) }
  order = untangle(project).order
  again = read(write(project, order))
  expect again.label() == project.label()
  expect again.tasks.map(task => label_of(task)) == order.map(task => label_of(project.tasks[task]))
  for row, task in order {
    for column, source in order {
      expect again.links.get(again.cell(row, column))?.strength
        == project.links.get(project.cell(task, source))?.strength
    }
  }
}

test "a grid that was made by hand is understood" {
  project = read(";1;2;3;\nBase;-;0\nWalls; X ;-\nRoof;weak;3;-;\n;;;;\n")
  expect links_by_name(project)
    == ["Roof < Base: weak", "Roof < Walls: strong", "Walls < Base: medium"]
}

test "a grid that could be misread is refused, with the reason" {
  expect refusal("") == "It needs a row of headings, and then a row for each task."
  expect refusal(",B,A\nA,1,\nB,,").ends_with("column 2 should be “A”.")
  expect refusal(",A\nA,\nB,1").ends_with("column 3 should be “B”.")
  expect refusal(",A,B\nA,,1") == "The column “B” has no row."
  expect refusal(",A,B\nA,,9\nB,,").starts_with("The row “A” has “9”")
  expect refusal(",A,B\nA,,,1\nB,,") == "The row “A” has more cells than there are tasks."
  expect refusal(",A\n\"A,").starts_with("It isn't a CSV file")
  expect refusal(",A\n" + "A,\n".repeat(81)) == "It has more than 80 tasks."
}

test "numbered tasks whose rows were sorted, but not their columns, are refused" {
  expect refusal(",1,2,3\n3,,x,\n1,,,\n2,x,,").ends_with("column 2 should be “3”.")
  expect refusal(",1,2,3\n1 Base,,,\n3 Roof,,x,\n2 Walls,x,,")
    .ends_with("column 3 should be “3 Roof”.")
}

test "where two rows differ only in case, a heading has to match its own row's" {
  expect refusal(",Review,review,Build\nreview,,,\nReview,,,\nBuild,3,,")
    == "The columns have to be in the same order as the rows, so column 2 should be “review”."
  expect links_by_name(read(",Review,review,Build\nReview,,,\nreview,,,\nBuild,3,,"))
    == ["Build < Review: strong"]
  expect links_by_name(read(",review,build\nReview,,\nBuild,3,")) == ["Build < Review: strong"]
}

test "numbered columns count the rows, where the names only happen to begin with digits" {
  expect links_by_name(read(",1,2\n2D plans,,\n1.1 Survey,x,")) == ["1.1 Survey < 2D plans: medium"]
}

test "however a grid is labeled and sorted, it's read with its own links or not at all" (
  seed: u16,
) {
  // Each pair is a task's name and its column's heading, with # for its number.
  (name, heading) = each(
    ("Task #", "task #"),
    ("#", "#"),
    ("0#", "#"),
    ("# Walls", "#"),
    ("#. Walls", "#"),
    ("#) Walls", "#"),
  )

  size = 2 + seed % 3
  var project = tangle(size, 50, seed), rng = random.new(seed)
  for id in 1..=size { project.rename_task(id, name.replace("#", "{id}")) }
  var rows = List.filled_by(size, i => i + 1), columns = copy rows
  rng.shuffle(edit rows)
  if rng.below(2) == 0 { rng.shuffle(edit columns) }

  var text = columns.map(id => ",{heading.replace("#", "{id}")}").join("")
  for task in rows {
    text.add("\n{name_of(project, task)}")
    for source in columns {
      text.add(",{project.links.get(Cell { task, source })?.strength.name else ""}")
    }
  }

  again = read(text) catch _ {
    expect rows != columns
    return
  }

  expect links_by_name(again) == links_by_name(project)
}

test "a file opens just if each heading can only mean its own row's name" {
  // Each has a word, and the way that it's capitalized. Two differ only in how the é was typed.
  spellings = [("caf\u{e9}", 1, 1), ("cafe\u{301}", 1, 1), ("Caf\u{e9}", 1, 2), ("Roof", 2, 1)]
  headings = spellings.list() + [("CAF\u{c9}", 1, 3), ("roof", 2, 2)]
  rows = List.filled_by(3, _ => spellings[each(0..4)])
  (column, heading) = (each(0..3), headings[each(0..6)])
  top = List.filled_by(3, at => ",{if at == column { heading.0 } else { rows[at].0 }}").join("")

  // A heading means the rows that it spells exactly, or else any that have its word.
  alike = rows.filter(row => row.1 == heading.1)
  exact = alike.filter(row => row.2 == heading.2)
  meant = if exact.is_empty() { alike } else { exact }
  is_clear =
    not meant.is_empty() and meant.all(row => row.1 == rows[column].1 and row.2 == rows[column].2)
  expect (refusal(top + rows.map(row => "\n{row.0}").join("")) == "It was read.") == is_clear
}

test "no text makes the reader panic" (text: Text) { _ = refusal(text) }
