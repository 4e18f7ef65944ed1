// Rows and columns of the grid as it's drawn. A spot may lie outside it, as a dragged pointer can.
pub data Spot { row: Int, column: Int }

// The spots that a pointer crosses on its way to `to`, so that a quick stroke leaves no gaps.
pub fn line(from: Spot, to: Spot) -> List<Spot> {
  steps = max((to.row - from.row).abs(), (to.column - from.column).abs())
  List.filled_by(steps, step => Spot {
    row: between(from.row, to.row, step + 1, steps),
    column: between(from.column, to.column, step + 1, steps),
  })
}

fn between(from: Int, to: Int, step: Int, steps: Int) -> Int {
  from + (2 * (to - from) * step + steps).floor_div(2 * steps)
}

test "a line takes one step at a time, and ends where it should" (a: i8, b: i8, c: i8, d: i8) {
  var at = Spot { row: a, column: b }
  goal = Spot { row: c, column: d }
  for spot in line(at, goal) {
    expect max((spot.row - at.row).abs(), (spot.column - at.column).abs()) == 1
    at = spot
  }

  expect at == goal
}
