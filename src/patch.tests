import ./gardens { garden }

test "a patch that can't be relaid is put back as it was" {
  var board = Board(garden(9, "2x1 9", "#####"))
  var backtracker = Backtracker(board, 1)
  cells = board.bare_cells()
  expect backtracker.fill(edit board, [cells[0], cells[2]], Limits { effort: 1000 }) == :filled
  before = copy board
  expect not relay(edit board, edit backtracker, cells[4], 9, Limits { effort: 1000 })
  expect board.pieces() == before.pieces() and board.bare_cells() == before.bare_cells()
}
