import ./gardens { garden, planted, rectangle, with_cuts }

test "a patio that has a layout is never ruled out, however little effort is allowed" (seed: u32) {
  var rng = random.new(seed)
  site = planted(rng.between(3, 9), rng.between(3, 9), edit rng).site
  for effort in [0, 100, 1000, 10_000, 100_000] {
    var board = Board(site), backtracker = Backtracker(board, seed)
    outcome = backtracker.fill(edit board, board.bare_cells(), Limits { effort, shortfall: 0 })
    expect outcome != :impossible
    expect board.bare_area == if outcome is :filled { 0 } else { board.area }
  }
}

test "trying a large slab in the open pays for each way that it could lie" {
  var board = Board(garden(12, "12x12 1", rectangle(25, 25))), backtracker = Backtracker(board, 1)
  middle = board.bare_cells()[25 * 25 / 2]
  expect backtracker.fill(edit board, [middle], Limits { effort: 100_000 }) == :filled
  expect backtracker.effort >= 144 * 144
}

test "nothing is ruled out if a slab could overhang in too many ways to try them all" {
  for (side, outcome) in [(10, Outcome.impossible), (40, :out_of_effort)] {
    var board = Board(with_cuts(99, garden(9, "{side + 1}x{side + 1} 1", rectangle(side, side))))
    var backtracker = Backtracker(board, 1)
    expect backtracker.fill(edit board, board.bare_cells(), Limits { effort: 1_000_000 }) == outcome
  }
}
