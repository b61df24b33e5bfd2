// Finds a laying plan for a site.
part cut_search

import ./backtrack { Backtracker, Limits, Outcome }
import ./board { Board }
import ./budget
import ./design { Design }
import ./fixing
import ./last_push { Misses }
import ./lattice { Lattices }
import ./layout { Proposal, finish_off, split_off_suggested }
import ./mix
import ./odd_sizes
import ./relaying
import ./site { Site }
import ./sweep
import ./trade
import ./verdict { by_counting, is_ruled_out, needs_cuts }

pub fn design(site: Site, seed: Int, restart_effort: Int = budget.for_restarts) -> Design {
  claim identical(result.plan.site, site)

  uncut = if site.may_cut() { finished_without_cuts(site, seed, restart_effort) } else { none }
  Design(site, uncut else best_layout(site, seed, restart_effort))
}

// Searches again without the odd sizes, while that could finish the patio or do away with a hole.
fn best_layout(site: Site, seed: Int, restart_effort: Int) -> Proposal {
  if odd_sizes.set_aside_at_once(site) is some(usual) {
    found = layout_with(site, usual, seed, restart_effort)
    if not found.layout.has_hole { return found }
  }

  var best = layout_with(site, site, seed, restart_effort), plainer = copy site
  while not best.layout.is_finished() {
    plainer = odd_sizes.set_aside(plainer) else break

    // With cuts, the lattices have already left them out if the rest are enough.
    if not best.layout.has_hole and (site.may_cut() or by_counting(plainer) is not none) { break }
    other = layout_with(site, plainer, seed, restart_effort)
    if other.layout.is_finished() or (best.layout.has_hole and not other.layout.has_hole) {
      best = Proposal { ..other, outcome: best.outcome }
    }
  }

  best
}

// `searched` is the site with just the stock that the search may use.
fn layout_with(site: Site, searched: Site, seed: Int, restart_effort: Int) -> Proposal {
  if site.may_cut() {
    cut_layout(site, searched, seed, restart_effort)
  } else {
    whole_layout(searched, seed, restart_effort)
  }
}

fn whole_layout(site: Site, seed: Int, restart_effort: Int) -> Proposal {
  var board = Board(site), backtracker = Backtracker(board, seed)
  outcome = try_every_layout(edit board, edit backtracker)
  if outcome is not :filled {
    // A stretch that's out of step doesn't call off the restarts, which can leave less ground bare.
    may_restart = by_counting(site) is none and outcome is not :impossible
    board = best_attempt(board, edit backtracker, if may_restart { restart_effort } else { 0 })
  }

  try_without_rations(edit board, edit backtracker)
  use_own_stock(site, edit board, edit backtracker)
  finish_off(site, edit board, edit backtracker, outcome)
}

// A small patio is settled here, one way or the other.
fn try_every_layout(edit board: Board, edit backtracker: Backtracker) -> Outcome {
  if board.has_forced_fault { return :impossible }
  limits = Limits { effort: budget.for_every_layout(board), shortfall: 0 }
  backtracker.fill(edit board, board.bare_cells(), limits)
}

// If buying the borrowed slabs wouldn't finish this layout, lays what we have in their place.
fn use_own_stock(site: Site, edit board: Board, edit backtracker: Backtracker) {
  if not board.has_hole() { return }
  (_, borrowed) = split_off_suggested(site, board.pieces().map(piece => board.slab(piece)))
  _ = board.lift_slabs(borrowed)
  sweep.fill(edit board, edit backtracker, budget.for_stage(board), may_borrow: false)
}

// Starts again from bare ground until the patio is finished, and otherwise keeps the nearest miss.
fn best_attempt(empty: Board, edit backtracker: Backtracker, restart_effort: Int) -> Board {
  effort_limit = backtracker.effort + budget.allowance(empty, restart_effort)
  var best = attempt(empty, edit backtracker)
  for _ in 0..budget.max_restarts {
    if best.is_finished() or backtracker.effort >= effort_limit { break }
    board = attempt(empty, edit backtracker)
    if board.faults() < best.faults() { best = board }
  }

  best
}

// An outsize slab that's borrowed leaves too large a patch to trade back, so those are rationed.
// So is an odd size that's only in the stock because it's fixed.
fn attempt(empty: Board, edit backtracker: Backtracker, from_fixed: Bool = false) -> Board {
  effort_before = backtracker.effort
  var board = copy empty
  board.ration(mix.outsize_kinds(empty) + odd_sizes.fixed_kinds(empty))
  pave(edit board, edit backtracker, budget.for_stage(empty), from_fixed)
  if not has_hole_on_rations(board) { return board }

  // The ration may have run out before an awkward spot that needed it. Trying without one takes
  // about as long again, and isn't charged to the restarts.
  var unrationed = copy empty, uncharged = copy backtracker
  pave(edit unrationed, edit uncharged, (backtracker.effort - effort_before) / 2, from_fixed)
  if unrationed.is_finished() { unrationed } else { board }
}

fn has_hole_on_rations(board: Board) -> Bool {
  board.has_hole() and board.pallets.any(pallet => pallet.is_rationed)
}

// If every attempt has left a hole, it may be that more of the rationed sizes have to be bought.
fn try_without_rations(edit best: Board, edit backtracker: Backtracker) {
  if not has_hole_on_rations(best) { return }
  var board = copy best
  for piece in best.pieces() { board.lift(piece) }
  board.ration([])
  pave(edit board, edit backtracker, budget.for_stage(board), from_fixed: false)
  if not board.has_hole() { best = board }
}

fn pave(edit board: Board, edit backtracker: Backtracker, effort_each: Int, from_fixed: Bool) {
  sweep.fill(edit board, edit backtracker, effort_each, from_fixed: from_fixed)
  trade.repay(edit board, edit backtracker, effort_each)
}
