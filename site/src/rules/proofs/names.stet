// Why numbering every task tells them all apart.
part of names

// Two names with different numbers differ, whatever comes before those.
proof fn numbers_differ(first: Str, a: Int, second: Str, b: Int) {
  require 1 <= a < b <= max_tasks
  claim "{first} ({a})" != "{second} ({b})"
}
