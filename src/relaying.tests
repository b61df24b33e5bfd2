import random
import ./gardens { garden, rectangle }
import ./model
import ./sweep

fn count_twins(board: Board) -> Int {
  model.count_twins(board.pieces().map(piece => board.slab(piece)))
}

test "at least halves the twins, and keeps the patio covered from stock" {
  var board = Board(garden(6, "1x1 50, 2x1 50, 2x2 50, 3x2 50", rectangle(20, 16)))
  var backtracker = Backtracker(board, each(1..4))
  sweep.fill(edit board, edit backtracker, 100_000_000)
  before = count_twins(board)
  expect (board.twins, board.bare_area, board.shortfall) == (before, 0, 0)

  break_up_clusters(edit board, edit backtracker)
  expect (board.twins, board.bare_area, board.shortfall) == (count_twins(board), 0, 0)
  expect board.twins <= before / 2
}

// The touching pairs that are left, out of each hundred.
fn percent_left(extra_pallet: Str, seed: Int) -> Int {
  slabs = "1x1 999, 2x1 999, 2x2 999, 3x2 999, {extra_pallet}"
  var board = Board(garden(6, slabs, rectangle(100, 16))), backtracker = Backtracker(board, seed)
  sweep.fill(edit board, edit backtracker, 100_000_000)
  before = count_twins(board)
  break_up_clusters(edit board, edit backtracker)
  100 * count_twins(board) / before
}

test "a long size that's never laid doesn't spoil the relaying" {
  set_time_limit(120s)
  expect percent_left("100x1 0", 1) <= 25
}

test "a long size of any shape or number doesn't spoil the relaying" {
  set_time_limit(120s)
  seed = each(1..=4)
  var rng = random.new(seed)
  pallet = "{rng.between(8, 100)}x{rng.between(1, 15)} {rng.below(3)}"
  expect percent_left(pallet, seed) <= 25
}
