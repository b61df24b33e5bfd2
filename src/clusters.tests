import ./gardens { garden, rectangle }
import ./site { Slab }
import ./sweep

fn overlap(a: Int, a_length: Int, b: Int, b_length: Int) -> Int {
  min(a + a_length, b + b_length) - max(a, b)
}

fn share_a_joint(a: Slab, b: Slab) -> Bool {
  across = overlap(a.x, a.width, b.x, b.width)
  down = overlap(a.y, a.height, b.y, b.height)
  (across == 0 and down > 0) or (down == 0 and across > 0)
}

// Compares every slab with every other, without the board's running count.
fn count_twins(board: Board) -> Int {
  slabs = board.pieces().map(piece => board.slab(piece))
  slabs.sum(a => slabs.count(b => a.size() == b.size() and share_a_joint(a, b))) / 2
}

test "at least halves the twins, and keeps the patio covered from stock" {
  var board = Board(garden(6, "1x1 50, 2x1 50, 2x2 50, 3x2 50", rectangle(20, 16)))
  var backtracker = Backtracker(board, each(1..4))
  sweep.fill(edit board, edit backtracker, 100_000_000)
  before = count_twins(board)
  expect (board.twins, board.bare_area, board.shortfall) == (before, 0, 0)

  break_up(edit board, edit backtracker)
  expect (board.twins, board.bare_area, board.shortfall) == (count_twins(board), 0, 0)
  expect board.twins <= before / 2
}
