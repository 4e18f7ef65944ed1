fn shown(typed: [Str]) -> List<Text> {
  var project = Project()
  for name in typed { _ = project.add_task(name) }
  names_of(project).all.map(named => named.name)
}

expect shown([]) == []
expect shown(["Review", "Plan", "review", ""]) == ["Review", "Plan", "review", "Unnamed task"]
expect shown(["Review", "Plan", " Review "]) == ["Review (1)", "Plan", "Review (3)"]

test "unnamed tasks count too" {
  expect shown(["", "Plan", " ", "Unnamed task"])
    == ["Unnamed task (1)", "Plan", "Unnamed task (3)", "Unnamed task (4)"]
}

test "names that are drawn alike count as the same" {
  expect shown(["Site  plan", "Site plan"]) == ["Site  plan (1)", "Site plan (2)"]
  expect shown(["Caf\u{e9}", "Cafe\u{301}"]) == ["Caf\u{e9} (1)", "Cafe\u{301} (2)"]
}

expect shown(["\u{200b}", "Plan"]) == ["Unnamed task", "Plan"]

test "every task gets its number just when a number would make another task's name" {
  expect shown(["A", "A (3)", "A", "B"]) == ["A (1)", "A (3) (2)", "A (3)", "B (4)"]
  expect shown(["A", "A (2)", "A", "B"]) == ["A (1)", "A (2)", "A (3)", "B"]
  expect shown(["A", "A (1)", "B"]) == ["A", "A (1)", "B"]
  expect shown(["A", "A", "A (1)", "A (1)", "B"])
    == ["A (1)", "A (2)", "A (1) (3)", "A (1) (4)", "B (5)"]
}

test "the number is the task's place in the list, and not its id" {
  var project = Project()
  for name in ["Review", "Plan", "Review"] { _ = project.add_task(name) }
  project.move_task(3, 2)
  expect [1, 2, 3].map(id => names_of(project).of(id)) == ["Review (1)", "Plan", "Review (2)"]
}

test "however the names are made up, no two are drawn alike" (picks: List<(u8, u8)>) {
  typed = picks.map(((stem, end)) => {
    "{["A", "", "A (1)", "Unnamed task"][stem % 4]}{["", " (1)", " (2)", "  (3)", " "][end % 5]}"
  })

  drawn = shown(typed.map(name => name[..])).map(name => name.words().list().join(" "))
  expect Set.of(drawn).size == drawn.size
}

// For each task, whether it's shown with its number. No name may end in its own.
fn numbered(typed: [Text]) -> List<Bool> {
  names = shown(typed.map(name => name[..]))
  List.filled_by(names.size, index => names[index].ends_with(" ({index + 1})"))
}

type Sprinkles = List<(u8, u8, u8)> where it.size <= 6

test "wherever invisible characters are put, the same tasks get numbers" (picks: Sprinkles) {
  stems = ["Review", "review", "Site plan", "Cafe\u{301}", "Caf\u{e9}", "שלד", "", "Unnamed task"]
  hidden = [
    "", "\u{ad}", "\u{34f}", "\u{61c}", "\u{200b}", "\u{200d}", "\u{200e}", "\u{202e}", "\u{2060}",
    "\u{2069}", "\u{3164}", "\u{fe0f}", "\u{feff}", "\u{e0041}",
  ]

  var plain = List<Text>(), sprinkled = List<Text>()
  for (stem, extra, place) in picks {
    name = stems[stem % stems.size]
    head = name.first_bytes(place % (name.size + 1))
    plain.push(name)
    sprinkled.push("{head}{hidden[extra % hidden.size]}{name[head.size..]}")
  }

  expect numbered(sprinkled) == numbered(plain)
}
