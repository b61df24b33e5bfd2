// Relays one patch of the patio, and leaves the rest where it is.
import ./backtrack { Backtracker, Limits }
import ./board { Board, Cell, Piece }

// A radius for a patch around this piece. It's kept in proportion to the piece, or one long size on
// the pallets would make every patch too large to relay.
pub fn random_radius(board: Board, edit backtracker: Backtracker, piece: Piece) -> Int {
  backtracker.between(1, min(board.usual_side(), 3 * max(piece.width, piece.height)))
}

// Lifts the slabs within `radius` of the center, and tries to cover their cells and the center.
// If it can't, it puts them back and returns false.
pub fn relay(
  edit board: Board,
  edit backtracker: Backtracker,
  center: Cell,
  radius: Int,
  limits: Limits,
) -> Bool {
  var targets: List<Cell> = if board.is_bare(center) { [center] } else { [] }
  lifted = board.pieces_near(center, radius)
  for piece in lifted {
    board.lift(piece)
    targets.append(board.cells_of(piece))
  }

  if backtracker.fill(edit board, targets, limits) is :filled { return true }
  for piece in lifted { board.lay(piece) }
  false
}
