import test_tabs { css, open_tab }
import ../helpers { columns, drawn_links, open_sketch, rows, rows_under }

with test_tabs

test "the first screen has the example untangled, with its loops boxed and its stages marked" {
  tab = open_tab("/")
  expect columns(tab) == rows(tab)
  boxes: List<Text> = [
    "Floor plans, Fire strategy, Stairs and lifts, Structural grid",
    "Facade, Daylight study, Lighting, Energy model, Heating",
    "Finishes, Cost plan",
  ]
  expect rows_under(tab, css(".box")) == boxes
  expect tab.texts(css(".box")) == ["Loop A", "Loop B", "Loop C"]
  expect rows_under(tab, css(".stage")) == [
    "Client brief, Site survey, Ground report",
    boxes[0],
    "{boxes[1]}, Foundations",
    boxes[2],
    "Planning permit",
  ]
  expect drawn_links(tab, ".backward") == [
    "Energy model < Heating",
    "Facade < Energy model",
    "Finishes < Cost plan",
    "Floor plans < Stairs and lifts",
    "Floor plans < Structural grid",
  ]
}

test "reordering moves the marks, but each still joins the same two tasks with the same strength" {
  tab = open_tab("/")
  untangled = [".weak", ".medium", ".strong"].map(kind => drawn_links(tab, kind))
  expect untangled.map(links => links.size) == [11, 12, 13]
  expect untangled[2].has("Heating < Energy model")

  tab.click(css("#as-listed"))
  expect rows(tab)[..3] == ["Client brief", "Cost plan", "Planning permit"]
  expect columns(tab) == rows(tab)
  expect [".weak", ".medium", ".strong"].map(kind => drawn_links(tab, kind)) == untangled
  expect tab.count(css(".box")) == 0 and tab.count(css(".stage")) == 0
}

test "the switch counts the backward links in each order" {
  tab = open_tab("/")
  expect tab.texts(css("#as-listed, #untangled"))
    == ["As listed 21 backward", "Untangled 5 backward"]
  tab.click(css("#as-listed"))
  expect tab.count(css(".link .backward")) == 21
}

test "a task keeps its number, and its loop's color, on the diagonal" {
  tab = open_sketch(["..s..", "...sw", ".....", ".s...", ".s..."])
  expect rows(tab) == ["B", "D", "E", "C", "A"]
  expect tab.texts(css(".row-name small")) == ["1", "2", "3", "4", "5"]
  expect tab.texts(css(".diagonal")) == ["1", "2", "3", "4", "5"]
  expect rows_under(tab, css(".diagonal")) == ["A", "B", "C", "D", "E"]
  expect tab.texts(css(".diagonal[data-hue='0']")) == ["2", "4", "5"]
  expect tab.texts(css(".stage")) == ["Stage 1", "Stage 2"]
}

test "each box is a square on the diagonal" {
  tab = open_tab("/")
  board = tab.bounding_box(css(".board"))
  for box in tab.bounding_boxes(css(".box")) {
    expect box.width == box.height and box.x - board.x == box.y - board.y
  }
}
