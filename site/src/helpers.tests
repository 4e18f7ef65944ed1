// Ways to read the grid back from where things really are on the screen.
import test_tabs { BoundingBox, BrowserTab, css, wait }

fn middle(box: BoundingBox) -> (F64, F64) { (box.x + box.width / 2.0, box.y + box.height / 2.0) }

// The names down the side, from top to bottom, once they've finished sliding.
pub fn rows(tab: BrowserTab) -> List<Text> {
  wait(1s)
  sorted_names(tab, css(".row-name span"), box => box.y)
}

// The names along the top, from left to right.
pub fn columns(tab: BrowserTab) -> List<Text> {
  wait(1s)
  sorted_names(tab, css(".column-name span"), box => box.x)
}

fn sorted_names(tab: BrowserTab, target: Str, position: fn(BoundingBox) -> F64) -> List<Text> {
  (names, boxes) = (tab.texts(target), tab.bounding_boxes(target))
  List
    .filled_by(names.size, i => i)
    .sorted_by(i => position(boxes[i]).to_int_clamped(-9999, 9999))
    .map(i => names[i])
}

// The row and the column that a point of the screen is in.
fn spot_of(board: BoundingBox, size: Size, point: (F64, F64)) -> (Int, Int) {
  side = board.width / F64(size)
  row = ((point.1 - board.y) / side).floor().to_int() else panic("the board has no size")
  column = ((point.0 - board.x) / side).floor().to_int() else panic("the board has no size")
  (row, column)
}

// Such as "Roof < Walls" for each mark of this kind, by the names of its row and its column.
pub fn drawn_links(tab: BrowserTab, kind: Str = "") -> List<Text> {
  (side, top, board) = (rows(tab), columns(tab), tab.bounding_box(css(".board")))
  target = css(".link .dot{kind}")
  if tab.count(target) == 0 { return [] }
  tab.bounding_boxes(target)
    .map(box => {
      (row, column) = spot_of(board, side.size, middle(box))
      "{side[row]} < {top[column]}"
    })
    .sorted()
}

// The names of the rows that each of these elements lies across.
pub fn rows_under(tab: BrowserTab, target: Str) -> List<Text> {
  (side, board) = (rows(tab), tab.bounding_box(css(".board")))
  tab.bounding_boxes(target).map(box => {
    (first, _) = spot_of(board, side.size, (box.x, box.y + 4.0))
    (last, _) = spot_of(board, side.size, (box.x, box.y + box.height - 4.0))
    side[first..last + 1].join(", ")
  })
}
