// An attempt paves a board from bare ground. It sweeps over it, borrowing slabs that aren't in
// stock, and then trades back as many as it can.
import ./backtrack { Backtracker }
import ./board { Board }
import ./budget
import ./last_push { Misses }
import ./lattice { Lattices }
import ./layout { split_off_suggested }
import ./mix
import ./odd_sizes
import ./site { Site }
import ./sweep
import ./trade

// Starts again from bare ground until the patio is finished, and otherwise keeps the nearest miss.
pub fn best_on_grid(empty: Board, edit backtracker: Backtracker, restart_effort: Int) -> Board {
  effort_limit = backtracker.effort + budget.allowance(empty, restart_effort)
  var best = attempt(empty, edit backtracker)
  for _ in 0..budget.max_restarts {
    if best.is_finished() or backtracker.effort >= effort_limit { break }
    board = attempt(empty, edit backtracker)
    if board.faults() < best.faults() { best = board }
  }

  best
}

// Tries one lattice after another until the patio is finished, and otherwise keeps the nearest
// miss. If it's known that the stock can't finish it, a layout with borrowed slabs will do.
pub fn best_on_lattices(
  site: Site,
  edit backtracker: Backtracker,
  restart_effort: Int,
  is_hopeless: Bool,
  edit misses: Misses,
) -> Board {
  scales = lattice.scales(site)
  setting_out = budget.cost_of_lattice(site)
  var best: Board? = none
  for scale in scales {
    lattices = Lattices(site, scale)
    effort_before = backtracker.effort
    for count in 0..=budget.max_restarts {
      // The first attempt gets the best lattice, and later ones stray further.
      empty = Board.on(site, lattices.best(count + 1).pick(edit backtracker))
      backtracker.move_to(empty)
      board = attempt(empty, edit backtracker, from_fixed: count % 2 == 1)
      if not board.has_hole() and (is_hopeless or board.shortfall == 0) { return board }

      misses.note(site, board)
      is_nearer = best.map(miss => board.faults() < miss.faults()) else true
      if is_nearer { best = board }

      // Neither order of laying is always the better, so around fixed slabs both get a try.
      if count == 0 and not site.fixed.is_empty() { continue }
      spent = backtracker.effort - effort_before + count * setting_out
      if spent >= budget.allowance(empty, restart_effort) / scales.size { break }
    }
  }

  best else panic("there's always a scale to try")
}

// An outsize slab that's borrowed leaves too large a patch to trade back, so those are rationed.
// So is an odd size that's only in the stock because it's fixed.
fn attempt(empty: Board, edit backtracker: Backtracker, from_fixed: Bool = false) -> Board {
  effort_before = backtracker.effort
  rationed = mix.outsize_kinds(empty) + odd_sizes.fixed_kinds(empty)
  board = paved(copy empty, edit backtracker, rationed, budget.for_stage(empty), from_fixed)
  if not (board.has_hole() and board.has_rations()) { return board }

  spent = backtracker.effort - effort_before
  retry_to_finish(empty, backtracker, spent, from_fixed) else board
}

// A ration may have run out before an awkward spot that needed it. This retry can follow any
// attempt, so it gets only that attempt's effort, and isn't charged to the restarts. It has to
// finish the patio, since a later attempt may yet do without buying a rationed size.
fn retry_to_finish(
  empty: Board,
  backtracker: Backtracker,
  effort: Int,
  from_fixed: Bool,
) -> Board? {
  var uncharged = copy backtracker
  board = paved(copy empty, edit uncharged, rationed: [], effort / 2, from_fixed)
  if board.is_finished() { board } else { none }
}

// If every attempt has left a hole, more of the rationed sizes may have to be bought after all.
// This retry is made just once, so it gets the full effort, and has only to leave no hole.
pub fn retry_for_shopping_list(edit best: Board, edit backtracker: Backtracker) {
  var empty = copy best
  for piece in best.pieces() { empty.lift(piece) }
  board = paved(empty, edit backtracker, rationed: [], budget.for_stage(best), from_fixed: false)
  if not board.has_hole() { best = board }
}

// The sweep and the trading each get this much effort.
fn paved(
  take empty: Board,
  edit backtracker: Backtracker,
  rationed: [Size],
  effort: Int,
  from_fixed: Bool,
) -> Board {
  var board = empty
  board.ration(rationed)
  sweep.fill(edit board, edit backtracker, effort, from_fixed: from_fixed)
  trade.repay(edit board, edit backtracker, effort)
  board
}

// Lifts the borrowed slabs, and lays what's in stock in their place.
pub fn use_own_stock(site: Site, edit board: Board, edit backtracker: Backtracker) {
  (_, borrowed) = split_off_suggested(site, board.pieces().map(piece => board.slab(piece)))
  _ = board.lift_slabs(borrowed)
  sweep.fill(edit board, edit backtracker, budget.for_stage(board), may_borrow: false)
}
