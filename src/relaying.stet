// Breaks up clusters of one size, and saves cuts, by relaying small patches of a patio that's
// already laid.
import ./backtrack { Backtracker, Limits }
import ./board { Board, Piece }
import ./patch

const effort_per_try = 20_000

// A round looks at every piece once.
table Flaw | rounds: Int {
  twin     | 40
  cut      | 20
}

// Never adds a pair of twins.
pub fn break_up_clusters(edit board: Board, edit backtracker: Backtracker) {
  reduce(:twin, edit board, edit backtracker)
}

pub fn reduce_cuts(edit board: Board, edit backtracker: Backtracker) {
  reduce(:cut, edit board, edit backtracker)
}

// Never adds a cut, uncovers a cell or borrows another slab.
fn reduce(flaw: Flaw, edit board: Board, edit backtracker: Backtracker) {
  for _ in 0..flaw.rounds {
    for listed in backtracker.shuffled(board.pieces()) {
      piece = in_place_of(board, listed)
      if not has_flaw(board, piece, flaw) { continue }

      // Half of the tries accept a patch that's merely as good, which keeps the layout moving.
      gain = backtracker.between(0, 1)
      var limits = Limits { effort: effort_per_try, shortfall: board.shortfall, cuts: board.cuts }
      match flaw {
        :twin => limits.twins = board.twins - gain
        :cut => limits.cuts = board.cuts - gain
      }

      radius = patch.random_radius(board, edit backtracker, piece)
      _ = patch.relay(edit board, edit backtracker, piece.at, radius, limits)
    }
  }
}

fn has_flaw(board: Board, piece: Piece, flaw: Flaw) -> Bool {
  match flaw {
    :twin => board.twins_of(piece) > 0
    :cut => piece.is_cut
  }
}

// An earlier patch may have replaced the slab that was listed.
fn in_place_of(board: Board, listed: Piece) -> Piece {
  board.piece_on(board.first_cell(listed)) else panic("relaying never uncovers a cell")
}
