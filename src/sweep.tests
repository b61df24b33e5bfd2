import ./gardens { garden, rectangle }

test "a square that no slab can cover is the only one left bare" {
  var board = Board(garden(7, "2x1 40, 2x2 40, 3x2 40", "#\n.\n" + rectangle(10, 8)))
  var backtracker = Backtracker(board, each(1..4))
  lone_square = board.bare_cells()[0]
  fill(edit board, edit backtracker, 100_000_000)
  expect board.bare_cells() == [lone_square]
}

test "both wings of a U are reached before the ground that joins them" {
  board = Board(garden(9, "1x1 9", "#.#\n#.#\n###"))
  cells = board.bare_cells()
  order = laying_order(board).map(cell => cells.find(cell) else panic("a bare cell"))
  expect order == [0, 2, 1, 4, 3, 5, 6]
}

test "a sweep that can lay nothing soon stops paying for cells in the open" {
  var board = Board(garden(3, "12x12 9, 20x1 9", rectangle(61, 60)))
  var backtracker = Backtracker(board, 1)
  fill(edit board, edit backtracker, 1_000_000)
  expect board.bare_area == board.area and backtracker.effort <= 2_100_000
}
