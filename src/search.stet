// Finds a laying plan for a site.
part cut_search

import ./attempts
import ./backtrack { Backtracker, Limits, Outcome }
import ./board { Board }
import ./budget
import ./design { Design }
import ./fixing
import ./last_push { Misses }
import ./layout { Proposal, finish_off }
import ./odd_sizes
import ./relaying
import ./site { Site }
import ./verdict { by_counting, is_ruled_out, needs_cuts }

pub fn design(site: Site, seed: Int, restart_effort: Int = budget.for_restarts) -> Design {
  claim identical(result.plan.site, site)

  uncut = if site.may_cut() { finished_without_cuts(site, seed, restart_effort) } else { none }
  Design(site, uncut else best_layout(site, seed, restart_effort))
}

// Searches again without the odd sizes, while that could finish the patio or do away with a hole.
fn best_layout(site: Site, seed: Int, restart_effort: Int) -> Proposal {
  if odd_sizes.set_aside_at_once(site) is some(usual) {
    found = layout_with(site, usual, seed, restart_effort)
    if not found.layout.has_hole { return found }
  }

  var best = layout_with(site, site, seed, restart_effort), plainer = copy site
  while not best.layout.is_finished() {
    plainer = odd_sizes.set_aside(plainer) else break

    // With cuts, the lattices have already left them out if the rest are enough.
    if not best.layout.has_hole and (site.may_cut() or by_counting(plainer) is not none) { break }
    other = layout_with(site, plainer, seed, restart_effort)
    if other.layout.is_finished() or (best.layout.has_hole and not other.layout.has_hole) {
      best = Proposal { ..other, outcome: best.outcome }
    }
  }

  best
}

// `searched` is the site with just the stock that the search may use.
fn layout_with(site: Site, searched: Site, seed: Int, restart_effort: Int) -> Proposal {
  if site.may_cut() {
    cut_layout(site, searched, seed, restart_effort)
  } else {
    whole_layout(searched, seed, restart_effort)
  }
}

fn whole_layout(site: Site, seed: Int, restart_effort: Int) -> Proposal {
  var board = Board(site), backtracker = Backtracker(board, seed)
  outcome = try_every_layout(edit board, edit backtracker)
  if outcome is not :filled {
    // A stretch that's out of step doesn't call off the restarts, which can leave less ground bare.
    may_restart = by_counting(site) is none and outcome is not :impossible
    board =
      attempts.best_on_grid(board, edit backtracker, if may_restart { restart_effort } else { 0 })
  }

  deal_with_hole(site, edit board, edit backtracker)
  finish_off(site, edit board, edit backtracker, outcome)
}

// A small patio is settled here, one way or the other.
fn try_every_layout(edit board: Board, edit backtracker: Backtracker) -> Outcome {
  if board.has_forced_fault { return :impossible }
  limits = Limits { effort: budget.for_every_layout(board), shortfall: 0 }
  backtracker.fill(edit board, board.bare_cells(), limits)
}

// Buying slabs can't finish a board that has a hole. If it keeps one, it's laid from stock alone.
fn deal_with_hole(searched: Site, edit board: Board, edit backtracker: Backtracker) {
  backtracker.move_to(board)
  if board.has_hole() and board.has_rations() {
    attempts.retry_for_shopping_list(edit board, edit backtracker)
  }

  if board.has_hole() {
    attempts.use_own_stock(searched, edit board, edit backtracker)
  }
}
