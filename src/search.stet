// The stages of the search, in order. Whatever sets one off is decided here, and its work is done
// in another module.
//
// A pass starts from bare ground and the seed, with some or all of the stock. Until one finishes
// the patio, there's a pass:
// 1. without the odd sizes, if they'd be slow and of little use. This ends the search unless it
//    leaves a hole.
// 2. with all of the stock.
// 3. without the oddest sizes that are left, for as long as that could do better.
// With a `cut` line, these are first made with whole slabs, unless those can't finish the patio.
//
// Each pass:
// 1. tries every layout, which settles a small patio.
// 2. makes attempts, and keeps the best. With whole slabs, that's only if the patio isn't finished.
// 3. retries without rations, if there's a hole and a size was rationed.
// 4. gives back what it borrowed, if there's still a hole.
// 5. relays patches, to save any cuts and then to break up clusters, and splits off the slabs to
//    suggest.
// 6. makes a last push, if it may cut and is just a few slabs short.
import ./attempts
import ./backtrack { Backtracker, Limits, Outcome }
import ./board { Board }
import ./budget
import ./design { Design }
import ./fixing
import ./last_push { Misses }
import ./layout { Layout, Proposal, finish_off }
import ./odd_sizes
import ./relaying
import ./site { Site }
import ./verdict { by_counting, is_ruled_out, needs_cuts }

// A plan that lacks more slabs than this is too far off for a last push.
const max_suggested_for_push = 8

pub fn design(site: Site, seed: Int, restart_effort: Int = budget.for_restarts) -> Design {
  claim identical(result.plan.site, site)

  if site.may_cut() and not needs_cuts(site) {
    uncut = best_pass(site.without_cuts(), seed, restart_effort)
    if uncut.layout.is_finished() { return Design(site, uncut) }
  }

  Design(site, best_pass(site, seed, restart_effort))
}

fn best_pass(site: Site, seed: Int, restart_effort: Int) -> Proposal {
  if odd_sizes.set_aside_at_once(site) is some(searched) {
    first = pass(site, searched, seed, restart_effort)
    if not first.layout.has_hole { return first }
  }

  var best = pass(site, site, seed, restart_effort), searched = copy site
  while not best.layout.is_finished() {
    searched = odd_sizes.set_aside(searched) else break
    if not could_do_better(searched, best.layout) { break }

    // Only the pass with all of the stock can rule out every layout, so its outcome is kept.
    other = pass(site, searched, seed, restart_effort)
    if is_better(other.layout, best.layout) { best = Proposal { ..other, outcome: best.outcome } }
  }

  best
}

// A shorter shopping list isn't worth leaving sizes spare for.
fn is_better(other: Layout, unfinished: Layout) -> Bool {
  other.is_finished() or (unfinished.has_hole and not other.has_hole)
}

// With cuts, the lattices have already left out the odd sizes if the rest are enough.
fn could_do_better(searched: Site, unfinished: Layout) -> Bool {
  unfinished.has_hole or (not searched.may_cut() and by_counting(searched) is none)
}

// `site` always has the full stock, and `searched` has just the stock that the pass may lay.
fn pass(site: Site, searched: Site, seed: Int, restart_effort: Int) -> Proposal {
  if site.may_cut() {
    cut_pass(site, searched, seed, budget.with_cuts(restart_effort))
  } else {
    whole_pass(searched, seed, restart_effort)
  }
}

// Unlike `cut_pass`, it's finished off without the slabs that were set aside. Counting those would
// change some plans, though it would mend the known bug in README.md.
fn whole_pass(searched: Site, seed: Int, restart_effort: Int) -> Proposal {
  var board = Board(searched), backtracker = Backtracker(board, seed)
  outcome = try_every_layout(searched, edit board, edit backtracker)
  if outcome is not :filled {
    effort = if is_hopeless(searched, outcome) { 0 } else { restart_effort }
    board = attempts.best_on_grid(board, edit backtracker, effort)
    deal_with_hole(searched, edit board, edit backtracker)
  }

  finish_off(searched, edit board, edit backtracker, outcome)
}

// It's finished off with the full stock, since a slab that was set aside may be cut for a piece.
fn cut_pass(site: Site, searched: Site, seed: Int, restart_effort: Int) -> Proposal {
  var board = Board(searched), backtracker = Backtracker(board, seed), misses = Misses()
  outcome = try_every_layout(searched, edit board, edit backtracker)
  if outcome is :filled { relaying.reduce_cuts(edit board, edit backtracker) }

  // Even if that finished the patio, a lattice may do it with fewer cuts.
  must_buy = is_hopeless(searched, outcome)
  effort = if must_buy or outcome is :filled { 0 } else { restart_effort }
  var other = attempts.best_on_lattices(searched, edit backtracker, effort, must_buy, edit misses)
  backtracker.move_to(other)
  deal_with_hole(searched, edit other, edit backtracker)
  relaying.reduce_cuts(edit other, edit backtracker)
  if outcome is not :filled or (other.is_finished() and other.cuts <= board.cuts) { board = other }

  proposal = finish_off(site, edit board, edit backtracker, outcome)
  if not (1 <= proposal.layout.suggested.size <= max_suggested_for_push) { return proposal }

  push_effort = budget.allowance(board, effort)
  board =
    last_push.finish(searched, edit misses, edit backtracker, push_effort) else return proposal
  if board.is_finished() { relaying.reduce_cuts(edit board, edit backtracker) }
  finish_off(site, edit board, edit backtracker, outcome)
}

fn try_every_layout(searched: Site, edit board: Board, edit backtracker: Backtracker) -> Outcome {
  if board.has_forced_fault { return :impossible }
  if searched.may_cut() and is_ruled_out(fixing.remainder(searched)) { return :impossible }

  limits = Limits { effort: budget.for_every_layout(board), shortfall: 0 }
  backtracker.fill(edit board, board.bare_cells(), limits)
}

// Whether it's known that the stock can't finish the patio, so that restarts would be wasted. A
// stretch that's out of step doesn't count, since restarts can then leave less ground bare.
fn is_hopeless(searched: Site, outcome: Outcome) -> Bool {
  outcome is :impossible or by_counting(searched) is not none
}

// Buying slabs can't finish a board that has a hole. If it keeps one, it's laid from stock alone.
fn deal_with_hole(searched: Site, edit board: Board, edit backtracker: Backtracker) {
  if board.has_hole() and board.has_rations() {
    attempts.retry_for_shopping_list(edit board, edit backtracker)
  }

  if board.has_hole() {
    attempts.use_own_stock(searched, edit board, edit backtracker)
  }
}
