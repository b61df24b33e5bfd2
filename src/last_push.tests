import ./gardens { garden, rectangle, with_cuts }

// What a last push makes of the site, after one sweep on a lattice of this scale.
fn pushed(site: Site, scale: Int) -> Board? {
  var board = Board.on(site, Grid { scale, left: 0, top: 0 }), misses = Misses()
  var backtracker = Backtracker(board, 1)
  sweep.fill(edit board, edit backtracker, effort_per_sweep)
  misses.note(site, board)
  finish(site, edit misses, edit backtracker, 1_000_000)
}

test "finds a layout that wastes no more than the stock allows" {
  site = with_cuts(1, garden(9, "2x1 3, 2x2 3, 3x2 2", rectangle(7, 4)))
  expect pushed(site, 1) is some(board) and (board.bare_area, board.shortfall) == (0, 0)
}

test "a board that borrows will do, if a spare that's out of step makes that piece" {
  site = with_cuts(1, garden(9, "4x4 1, 5x5 1", rectangle(8, 4)))
  expect pushed(site, 4) is some(board) and board.shortfall == 1
}

test "gives nothing, and not a nearer miss, if the stock can't finish the patio" {
  expect pushed(with_cuts(1, garden(9, "3x3 2", rectangle(7, 2))), 1) is none
}
