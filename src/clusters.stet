// Breaks up clusters of one size, and saves cuts, by relaying small patches of a patio that's
// already laid.
import ./backtrack { Backtracker, Limits }
import ./board { Board, Piece }
import ./patch

const passes = 40
const passes_over_cuts = 20
const effort_per_try = 20_000

// Never adds a pair of twins or a cut, uncovers a cell or borrows another slab.
pub fn break_up(edit board: Board, edit backtracker: Backtracker) {
  for _ in 0..passes {
    for listed in backtracker.shuffled(board.pieces()) {
      piece = in_place_of(board, listed)
      if board.twins_of(piece) == 0 { continue }

      // Half of the tries accept a patch that's merely as good, which keeps the layout moving.
      twins = board.twins - backtracker.between(0, 1)
      limits = Limits {
        effort: effort_per_try,
        shortfall: board.shortfall,
        twins,
        cuts: board.cuts,
      }

      radius = patch.random_radius(board, edit backtracker, piece)
      _ = patch.relay(edit board, edit backtracker, piece.at, radius, limits)
    }
  }
}

// Never uncovers a cell or borrows another slab.
pub fn reduce_cuts(edit board: Board, edit backtracker: Backtracker) {
  for _ in 0..passes_over_cuts {
    for listed in backtracker.shuffled(board.pieces()) {
      piece = in_place_of(board, listed)
      if not piece.is_cut { continue }

      cuts = board.cuts - backtracker.between(0, 1)
      limits = Limits { effort: effort_per_try, shortfall: board.shortfall, cuts }
      radius = patch.random_radius(board, edit backtracker, piece)
      _ = patch.relay(edit board, edit backtracker, piece.at, radius, limits)
    }
  }
}

// An earlier patch may have replaced the slab that was listed.
fn in_place_of(board: Board, listed: Piece) -> Piece {
  board.piece_on(board.first_cell(listed)) else panic("relaying never uncovers a cell")
}
