import ./gardens { garden, rectangle }
import ./model
import ./sweep

fn count_twins(board: Board) -> Int {
  model.count_twins(board.pieces().map(piece => board.slab(piece)))
}

test "at least halves the twins, and keeps the patio covered from stock" {
  var board = Board(garden(6, "1x1 50, 2x1 50, 2x2 50, 3x2 50", rectangle(20, 16)))
  var backtracker = Backtracker(board, each(1..4))
  sweep.fill(edit board, edit backtracker, 100_000_000)
  before = count_twins(board)
  expect (board.twins, board.bare_area, board.shortfall) == (before, 0, 0)

  break_up(edit board, edit backtracker)
  expect (board.twins, board.bare_area, board.shortfall) == (count_twins(board), 0, 0)
  expect board.twins <= before / 2
}
