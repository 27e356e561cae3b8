fn flat() -> Bed { List.filled(paper.width, 500) }

test "a tongue shares its area by the outline's weights" {
  var heap = Heap.new(flat(), flat())
  tongue = heap.pour(10, 1001, [1, 2, 1])
  expect tongue.thickness == [0, 250, 500, 251, 0]
  expect tongue.end() == 14
  expect heap.levels[10..15] == [500, 750, 1000, 751, 500]
}

test "a second tongue rests on the first" {
  var heap = Heap.new(flat(), flat())
  _ = heap.pour(10, 200, [1, 1])
  expect heap.pour(11, 200, [1, 1]).base == [600, 600, 500, 500]
}

test "foam that runs over the edge is on the next sheet" {
  var heap = Heap.new(flat(), flat())
  tongue = heap.pour(paper.width - 2, 300, [1, 1, 1]).on_next_sheet()
  heap.turn_page(flat())
  expect heap.levels[..3] == [600, 600, 500]
  expect tongue.start == -2 and tongue.thickness_at(1) == 100
}

test "the largest and longest tongue fits at the last column" {
  var heap = Heap.new(flat(), flat())
  outline = List.filled(paper.width - 1, Weight(1_000_000))
  expect heap.pour(paper.width - 1, 1_000_000_000_000, outline).thickness.sum() == 1_000_000_000_000
}
