// The search for a layout in which slabs may be cut.
part of search

// The layout that the site would get without its `cut` line, if that finishes the patio.
fn finished_without_cuts(site: Site, seed: Int, restart_steps: Int) -> Layout? {
  uncut = Site { ..site, narrowest_cut: none }
  if by_counting(uncut) is not none or by_measuring(uncut) is not none { return none }
  layout = whole_layout(uncut, seed, restart_steps)
  if layout.slabs.sum(slab => slab.size().area()) == site.area() { layout } else { none }
}

fn cut_layout(site: Site, seed: Int, restart_steps: Int) -> Layout {
  var board = Board(site), backtracker = Backtracker(board, seed)
  outcome = try_every_layout(edit board, edit backtracker)
  if outcome is not :filled {
    may_restart = by_counting(site) is none and outcome is not :impossible
    board = best_attempt(board, edit backtracker, if may_restart { restart_steps } else { 0 })
  }

  use_own_stock(edit board, edit backtracker)
  clusters.reduce_cuts(edit board, edit backtracker)
  twins_before = settling.count_twins(site, settling.tidy(site, board.slabs()))
  clusters.break_up(edit board, edit backtracker)
  (slabs, missing) = settling.split_off_missing(site, settling.tidy(site, board.slabs()))
  Layout { slabs, missing, outcome, twins_before, twins_after: settling.count_twins(site, slabs) }
}
