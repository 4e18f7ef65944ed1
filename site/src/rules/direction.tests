test "a name gets no marks unless it needs them" {
  name =
    each("Façade (2)", "Фасад", "外壁 → 3", "Phase ۱", "Re\u{200b}view\u{200e}\u{feff}", "A\tB", "")
  expect isolated(name) == name
}

expect isolated("שלד") == "\u{2068}שלד\u{2069}"
expect isolated("٣") == "\u{2068}٣\u{2069}"
expect isolated("Site\nplan") == "Site plan"

type Picks = List<u8> where it.size <= 12

test "whatever marks a name has, its isolate ends where it does" (picks: Picks) {
  choices = ["\u{2066}", "\u{2067}", "\u{2068}", "\u{2069}", "\u{2029}", "a"]
  var depth = 0, ends = 0
  for c in isolated("א" + picks.map(pick => choices[pick % choices.size]).join("")).chars {
    if c is '\u{2066}' | '\u{2067}' | '\u{2068}' { depth += 1 }
    if c == '\u{2069}' { depth -= 1 }
    if c == '\u{2029}' { depth = 0 }
    if depth <= 0 { ends += 1 }
  }

  expect depth == 0 and ends == 1
}
