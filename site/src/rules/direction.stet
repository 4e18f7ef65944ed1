// Keeps a name in its place in a left-to-right line, whatever it holds. That's done with invisible
// marks and not with markup, so that it lasts through a copy and a paste.
import unicode

// What's between these two takes its direction from its first letter, and moves nothing outside.
const open_isolate = "\u{2068}"
const close_isolate = "\u{2069}"

// The name on one line, between marks if it needs them.
pub fn isolated(name: Str) -> Text {
  // A name with no line break is shown whole, and an ordinary one just as it is.
  claim if not name.chars.any(is_line_break) {
    result.contains(name) and (name.chars.any(can_reorder) or result == name)
  }

  line = on_one_line(name)
  if not line.chars.any(can_reorder) { return line }

  // Each of the name's own isolate marks gets a partner, so that none pairs with the outer two.
  opened = line.chars.list().count(c => c is '\u{2066}'..='\u{2068}')
  closed = line.chars.list().count(c => c == '\u{2069}')
  "{open_isolate.repeat(closed + 1)}{line}{close_isolate.repeat(opened + 1)}"
}

fn on_one_line(name: Str) -> Text {
  if not name.chars.any(is_line_break) { return name }
  unicode.split_where(name, is_line_break).join(" ")
}

// Most of these would also end an isolate.
fn is_line_break(c: Char) -> Bool {
  c is '\n'..='\r' | '\u{1c}'..='\u{1e}' | '\u{85}' | '\u{2028}' | '\u{2029}'
}

// Whether a character can reorder the text around it.
table can_reorder(c: Char) -> Bool {
  // Persian digits are laid out as 0 to 9 are.
  '\u{6f0}'..='\u{6f9}'     => false

  // Unicode keeps these blocks for scripts that run right to left.
  '\u{590}'..='\u{8ff}'     => true
  '\u{fb1d}'..='\u{fdff}'   => true
  '\u{fe70}'..='\u{fefc}'   => true
  '\u{10800}'..='\u{10fff}' => true
  '\u{1e800}'..='\u{1efff}' => true

  // The right-to-left mark, the embeddings and overrides, and the isolates.
  '\u{200f}'                => true
  '\u{202a}'..='\u{202e}'   => true
  '\u{2066}'..='\u{2069}'   => true
  else                      => false
}
