// The search for a layout in which slabs may be cut.
part of search

// A plan that lacks more slabs than this is too far off for a last push.
const max_suggested_for_push = 8

// The layout that the site would get without its `cut` line, if that finishes the patio.
fn finished_without_cuts(site: Site, seed: Int, restart_effort: Int) -> Proposal? {
  if needs_cuts(site) { return none }
  proposal = best_layout(site.without_cuts(), seed, restart_effort)
  if proposal.layout.is_finished() { proposal } else { none }
}

fn cut_layout(site: Site, searched: Site, seed: Int, restart_effort: Int) -> Proposal {
  var board = Board(searched), backtracker = Backtracker(board, seed)
  outcome: Outcome = if is_ruled_out(fixing.remainder(searched)) {
    :impossible
  } else {
    try_every_layout(edit board, edit backtracker)
  }

  relaying.reduce_cuts(edit board, edit backtracker)

  // Even if that finished the patio, a lattice may do it with fewer cuts.
  is_hopeless = by_counting(searched) is not none or outcome is :impossible
  effort = if is_hopeless or outcome is :filled { 0 } else { budget.with_cuts(restart_effort) }
  var misses = Misses()
  var on_lattice =
    attempts.best_on_lattices(searched, edit backtracker, effort, is_hopeless, edit misses)
  deal_with_hole(searched, edit on_lattice, edit backtracker)
  relaying.reduce_cuts(edit on_lattice, edit backtracker)
  if outcome is not :filled or (on_lattice.is_finished() and on_lattice.cuts <= board.cuts) {
    board = on_lattice
  }

  proposal = finish_off(site, edit board, edit backtracker, outcome)
  if not (1 <= proposal.layout.suggested.size <= max_suggested_for_push) { return proposal }

  var found = last_push.finish(
    searched,
    edit misses,
    edit backtracker,
    budget.allowance(board, effort),
  ) else return proposal
  if found.shortfall == 0 { relaying.reduce_cuts(edit found, edit backtracker) }
  finish_off(site, edit found, edit backtracker, outcome)
}
