// Breaks up clusters of one size, by relaying small patches of a patio that's already laid.
import ./backtrack { Backtracker, Limits }
import ./board { Board }
import ./patch

const passes = 40
const steps_per_try = 20_000

// Never adds a pair of twins, uncovers a square or borrows another slab.
pub fn break_up(edit board: Board, edit backtracker: Backtracker) {
  for _ in 0..passes {
    for listed in backtracker.shuffled(board.pieces()) {
      // An earlier patch may have replaced the slab that was listed.
      piece = board.piece_on(listed.at) else panic("relaying never uncovers a square")
      if board.twins_of(piece) == 0 { continue }

      // Half of the tries accept a patch that's merely as good, which keeps the layout moving.
      twins = board.twins - backtracker.between(0, 1)
      limits = Limits { steps: steps_per_try, shortfall: board.shortfall, twins }
      radius = patch.random_radius(board, edit backtracker, piece)
      _ = patch.relay(edit board, edit backtracker, piece.at, radius, limits)
    }
  }
}
