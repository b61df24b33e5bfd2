// The search for a layout in which slabs may be cut.
part of search

// A plan that lacks more slabs than this is too far off for a last push.
const max_suggested_for_push = 8

// The layout that the site would get without its `cut` line, if that finishes the patio.
fn finished_without_cuts(site: Site, seed: Int, restart_effort: Int) -> Proposal? {
  if needs_cuts(site) { return none }
  proposal = best_layout(site.without_cuts(), seed, restart_effort)
  if proposal.layout.is_finished() { proposal } else { none }
}

fn cut_layout(site: Site, searched: Site, seed: Int, restart_effort: Int) -> Proposal {
  var board = Board(searched), backtracker = Backtracker(board, seed)
  outcome: Outcome = if is_ruled_out(fixing.remainder(searched)) {
    :impossible
  } else {
    try_every_layout(edit board, edit backtracker)
  }

  relaying.reduce_cuts(edit board, edit backtracker)

  // Even if that finished the patio, a lattice may do it with fewer cuts.
  is_hopeless = by_counting(searched) is not none or outcome is :impossible
  effort = if is_hopeless or outcome is :filled { 0 } else { budget.with_cuts(restart_effort) }
  var misses = Misses()
  var on_lattice = best_on_lattices(searched, edit backtracker, effort, is_hopeless, edit misses)
  backtracker.move_to(on_lattice)
  try_without_rations(edit on_lattice, edit backtracker)
  use_own_stock(searched, edit on_lattice, edit backtracker)
  relaying.reduce_cuts(edit on_lattice, edit backtracker)
  if outcome is not :filled or (on_lattice.is_finished() and on_lattice.cuts <= board.cuts) {
    board = on_lattice
  }

  proposal = finish_off(site, edit board, edit backtracker, outcome)
  if not (1 <= proposal.layout.suggested.size <= max_suggested_for_push) { return proposal }

  var found = last_push.finish(
    searched,
    edit misses,
    edit backtracker,
    budget.allowance(board, effort),
  ) else return proposal
  if found.shortfall == 0 { relaying.reduce_cuts(edit found, edit backtracker) }
  finish_off(site, edit found, edit backtracker, outcome)
}

// Tries one lattice after another until the patio is finished, and otherwise keeps the nearest
// miss. If it's known that the stock can't finish it, a layout with borrowed slabs will do.
fn best_on_lattices(
  site: Site,
  edit backtracker: Backtracker,
  restart_effort: Int,
  is_hopeless: Bool,
  edit misses: Misses,
) -> Board {
  scales = lattice.scales(site)
  setting_out = budget.cost_of_lattice(site)
  var best: Board? = none
  for scale in scales {
    lattices = Lattices(site, scale)
    effort_before = backtracker.effort
    for count in 0..=budget.max_restarts {
      empty = Board.on(site, lattices.pick(count, edit backtracker))
      backtracker.move_to(empty)
      board = attempt(empty, edit backtracker, from_fixed: count % 2 == 1)
      if not board.has_hole() and (is_hopeless or board.shortfall == 0) { return board }

      misses.note(site, board)
      is_nearer = best.map(miss => board.faults() < miss.faults()) else true
      if is_nearer { best = board }

      // Neither order of laying is always the better, so around fixed slabs both get a try.
      if count == 0 and not site.fixed.is_empty() { continue }
      spent = backtracker.effort - effort_before + count * setting_out
      if spent >= budget.allowance(empty, restart_effort) / scales.size { break }
    }
  }

  best else panic("there's always a scale to try")
}
