import ./model

test "a patio that has a layout is never ruled out, however few steps are allowed" (seed: u32) {
  var rng = random.new(seed)
  site = model.planted(rng.between(3, 9), rng.between(3, 9), edit rng).site
  for steps in [0, 100, 1000, 10_000, 100_000] {
    var board = Board(site), backtracker = Backtracker(board, seed)
    outcome = backtracker.fill(edit board, board.bare_cells(), Limits { steps, shortfall: 0 })
    expect outcome != :impossible
    expect board.bare_area == if outcome is :filled { 0 } else { board.area }
  }
}
