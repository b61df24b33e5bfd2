// Relays one patch of the patio, and leaves the rest where it is.
import ./backtrack { Backtracker, Limits }
import ./board { Board, Cell }

// Lifts the slabs within `radius` of the center, and tries to cover their cells and the center.
// If it can't, it puts them back and returns false.
pub fn relay(
  edit board: Board,
  edit backtracker: Backtracker,
  center: Cell,
  radius: Int,
  limits: Limits,
) -> Bool {
  var targets: List<Cell> = if board.is_bare(center) { [center] } else { [] }
  lifted = board.pieces_near(center, radius)
  for piece in lifted {
    board.lift(piece)
    targets.append(board.cells_of(piece))
  }

  if backtracker.fill(edit board, targets, limits) is :filled { return true }
  for piece in lifted { board.lay(piece) }
  false
}
