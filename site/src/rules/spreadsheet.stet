// A project's grid as a CSV file. It has the names and the strengths, but not the assumptions.
import csv
import unicode
import ./direction { isolated }
import ./names { label_of, mention_of }
import ./project { Project, Strength, max_tasks }

// Why a file can't be opened, in a sentence for the person who chose it.
pub data Unreadable { reason: Text }

const byte_order_mark = "\u{feff}"

// Writes the grid in this order, with 1, 2 or 3 for a weak, a medium or a strong link.
pub fn write(project: Project, order: [Size]) -> Text {
  var out = csv.Writer.for_people(',')
  out.write_row([copy project.title] + order.map(task => label_of(project.tasks[task])))
  for task in order {
    out.write_cell(label_of(project.tasks[task]))
    for source in order {
      link = project.links.get(project.cell(task, source))
      out.write_cell(if link is some(found) { "{Int(found.strength) + 1}" } else { "" })
    }

    out.end_row()
  }

  // Without the mark, Excel misreads accents.
  "{byte_order_mark}{out.take_text()}"
}

// Names with semicolons or bars in them can mislead the guess, so the comma that `write` uses is
// tried first. If that fails, it's the guess that says why the file can't be opened.
pub fn read(text: Str) -> Project {
  read_with(text, ',') catch _ { read_with(text, csv.guess_separator(text)) }
}

fn read_with(text: Str, separator: csv.Separator) -> Project {
  all_rows = csv.rows(text, separator) catch error {
    fail Unreadable { reason: "It isn't a CSV file: {error}." }
  }

  table =
    all_rows.map(row => row.map(cell => tidy(cell))).filter(row => row.any(cell => cell != ""))
  if table.size < 2 {
    fail Unreadable { reason: "It needs a row of headings, and then a row for each task." }
  }

  (header, rows) = (table[0], table[1..])

  var project = Project(header[0])
  for row in rows {
    if not project.add_task(row[0]) {
      fail Unreadable { reason: "It has more than {max_tasks} tasks." }
    }
  }

  check_headings(header[1..], rows.map(row => row[0]))
  for task, row in rows { read_links(edit project, task, row[1..]) }
  project
}

fn tidy(cell: Str) -> Text { unicode.trim(csv.unescape_formula(cell)) }

// Columns in another order than the rows would join the wrong tasks, so they're refused.
fn check_headings(headings: [Text], names: [Text]) {
  for column in 0..max(headings.size, names.size) {
    heading = headings.get(column) else ""
    name = names.get(column) else {
      if heading == "" { continue }
      fail Unreadable { reason: "The column “{isolated(heading)}” has no row." }
    }

    if not is_name_of(heading, name, names) and not is_number_of(heading, column, names) {
      fail Unreadable {
        reason: "The columns have to be in the same order as the rows, so column {column + 2} should be “{isolated(name)}”.",
      }
    }
  }
}

// Case counts only where it's all that tells this name from another.
fn is_name_of(heading: Str, name: Str, names: [Text]) -> Bool {
  (key, spelling) = (unicode.name_key(name), unicode.nfc(name))
  if unicode.nfc(heading) == spelling { return true }
  unicode.name_key(heading) == key
    and names.all(other => unicode.name_key(other) != key or unicode.nfc(other) == spelling)
}

// A number stands for the task that goes by it. Only if there's none does it count the rows.
fn is_number_of(heading: Str, row: Size, names: [Text]) -> Bool {
  number = heading.parse_digits(10) else return false
  own_number(names[row]) == number
    or (number == row + 1 and names.all(name => own_number(name) != number))
}

// The 3 of “3”, “3 Roof” or “3. Roof”, but not of “3D model” or “3.1 Tiles”.
fn own_number(name: Str) -> Int? {
  word = name.cut(' ').0
  (word.strip_suffix(".") else word.strip_suffix(")") else word).parse_digits(10)
}

fn read_links(edit project: Project, task: Size, cells: [Text]) {
  name = mention_of(project.tasks[task])
  for source, cell in cells {
    // People often put a number or a dash on the diagonal.
    if source == task or cell is "" | "0" { continue }
    if source >= project.size() {
      fail Unreadable { reason: "The row “{name}” has more cells than there are tasks." }
    }

    strength = strength_of(cell.lower_ascii()) else fail Unreadable {
      reason: "The row “{name}” has “{isolated(cell)}”, but a link has to be 1, 2, 3 or x.",
    }

    project.paint(project.cell(task, source), strength)
  }
}

table strength_of(cell: Str) -> Strength? {
  "1" or "weak"          => :weak
  "2" or "medium" or "x" => :medium
  "3" or "strong"        => :strong
  else                   => none
}
