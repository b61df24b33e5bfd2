// The sweep borrows slabs that aren't in stock, since otherwise the last corner would have to be
// paved with whatever happened to be left. This pays them back, by relaying patches all over the
// patio with sizes that are spare.
import ./backtrack { Backtracker, Limits }
import ./board { Board }
import ./patch

const steps_per_try = 20_000
const max_idle_passes = 50

pub fn repay(edit board: Board, edit backtracker: Backtracker, max_steps: Int) {
  last_step = backtracker.steps + max_steps
  var idle_passes = 0
  while idle_passes < max_idle_passes {
    owed = board.shortfall
    for piece in backtracker.shuffled(board.pieces()) {
      if board.shortfall <= least_shortfall(board) or backtracker.steps >= last_step { return }

      // An even trade is accepted too, since it can open the way to a better one.
      limits = Limits { steps: steps_per_try, shortfall: board.shortfall }
      radius = patch.random_radius(board, edit backtracker, piece)
      _ = patch.relay(edit board, edit backtracker, piece.at, radius, limits)
    }

    idle_passes = if board.shortfall < owed { 0 } else { idle_passes + 1 }
  }
}

// What would still be owed if every slab in stock were laid.
fn least_shortfall(board: Board) -> Int { max(board.area - board.bare_area - board.usable_area, 0) }
