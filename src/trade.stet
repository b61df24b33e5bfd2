// The sweep borrows slabs that aren't in stock, since otherwise the last corner would have to be
// paved with whatever happened to be left. This pays them back, by relaying patches all over the
// patio with sizes that are spare.
import ./backtrack { Backtracker, Limits }
import ./board { Board }
import ./patch

const effort_per_try = 20_000
const effort_per_hard_try = 100_000
const max_idle_rounds = 50
const max_idle_effort = 15_000_000

pub fn repay(edit board: Board, edit backtracker: Backtracker, max_effort: Int) {
  effort_limit = backtracker.effort + max_effort
  var idle_rounds = 0
  while idle_rounds < max_idle_rounds {
    owed = board.shortfall
    for piece in backtracker.shuffled(board.pieces()) {
      if board.shortfall <= least_shortfall(board) or backtracker.effort >= effort_limit { return }

      // An even trade is accepted too, since it can open the way to a better one.
      limits = Limits { effort: effort_per_try, shortfall: board.shortfall }
      radius = patch.random_radius(board, edit backtracker, piece)
      _ = patch.relay(edit board, edit backtracker, piece.at, radius, limits)
    }

    idle_rounds = if board.shortfall < owed { 0 } else { idle_rounds + 1 }
  }
}

// What would still be owed if every slab in stock were laid.
fn least_shortfall(board: Board) -> Int { max(board.area - board.bare_area - board.usable_area, 0) }

// A slower way to repay, for a board with no hole. It leaves the board that owed least, once
// it has gone a while without finding a better one.
pub fn haggle(edit best: Board, edit backtracker: Backtracker, max_effort: Int) {
  areas = best.pallets.map(pallet => pallet.area).sorted()
  leeway = areas.first_items(2).last() else return
  effort_limit = backtracker.effort + max_effort
  var board = copy best, last_gain = backtracker.effort
  while best.shortfall > 0 {
    for piece in backtracker.shuffled(board.pieces()) {
      if best.shortfall == 0
          or backtracker.effort >= min(last_gain + max_idle_effort, effort_limit) {
        return
      }

      // Half of the tries insist on a gain. A few may borrow a small slab, to get out of a rut.
      shortfall = match backtracker.between(1, 10) {
        1 => best.shortfall + leeway
        2..=6 => board.shortfall - 1
        else => board.shortfall
      }

      limits = Limits { effort: effort_per_hard_try, shortfall, counts_waste: true }
      radius = backtracker.between(1, board.usual_side())
      _ = patch.relay(edit board, edit backtracker, piece.at, radius, limits)
      if board.shortfall < best.shortfall {
        best = copy board
        last_gain = backtracker.effort
      }
    }
  }
}
