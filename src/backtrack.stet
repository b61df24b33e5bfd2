// Covers a set of cells by backtracking: lay a slab, try the rest, and lift it again at a dead end.
import random { Rng }
import ./board { Board, Cell, Piece }
import ./mix { Mix }

pub type Outcome = filled | impossible | out_of_effort

// The board's shortfall, twins and cuts may not go above these. Laying a slab never lowers them.
pub data Limits {
  effort: Int,
  shortfall: Int = Int.max_value(),
  twins: Int = Int.max_value(),
  cuts: Int = Int.max_value(),

  // If every bare cell is a target, this drops a cut piece at once if it wastes too much.
  counts_waste: Bool = false,
}

pub type Backtracker {
  rng: Rng,
  mix: Mix,
  has_skipped_pieces: Bool = false,  // If so, a dead end rules nothing out.
  pub readonly effort: Int = 0,      // what has been spent so far, in the units of budget.stet
}

// Trying small slabs at one cell takes about as long as looking at this many cells. Large ones pay
// for the cells that they'd cover.
const effort_per_fit = 40
const effort_per_offer = 100
const max_cells_per_shape = 1_000_000

pub fn Backtracker.new(board: Board, seed: Int) -> Backtracker {
  Backtracker { rng: random.new(seed), mix: Mix(board) }
}

// This has to be called before going on with a board that has another grid.
pub fn Backtracker.move_to(edit self, board: Board) { @mix = Mix(board) }

pub fn Backtracker.between(edit self, low: Int, high: Int) -> Int { @rng.between(low, high) }

pub fn Backtracker.shuffled(edit self, take pieces: List<Piece>) -> List<Piece> {
  var order = pieces
  @rng.shuffle(edit order)
  order
}

// Slabs may reach beyond the targets, onto other bare cells. Unless the outcome is `filled`, the
// board is left as it was.
pub fn Backtracker.fill(edit self, edit board: Board, targets: [Cell], limits: Limits) -> Outcome {
  @has_skipped_pieces = false
  outcome = @descend(edit board, targets, limits, @effort + limits.effort)
  if outcome is :impossible and @has_skipped_pieces { :out_of_effort } else { outcome }
}

// Each level covers a target and pays for every target, so the depth is at most the square root
// of the effort allowed.
fn Backtracker.descend(
  edit self,
  edit board: Board,
  targets: [Cell],
  limits: Limits,
  effort_limit: Int,
) -> Outcome {
  var choices = @fewest_choices(edit board, targets, limits, effort_limit) else return :filled
  if not choices.is_empty() and @effort > effort_limit { return :out_of_effort }

  while not choices.is_empty() {
    piece = @draw(board, edit choices)
    board.lay(piece)
    outcome = @descend(edit board, targets, limits, effort_limit)
    if outcome is :filled { return outcome }
    board.lift(piece)
    if outcome is :out_of_effort { return outcome }
  }

  :impossible
}

// Removes one of the choices at random, by the mix's weights.
fn Backtracker.draw(edit self, board: Board, edit choices: List<Piece>) -> Piece {
  if choices.size == 1 { return choices.swap_remove(0) }
  weights = choices.map(piece => @mix.weight(board, piece.kind) * thrift(board, piece))
  choices.swap_remove(@rng.weighted(weights) else panic("every weight is positive"))
}

// A piece that wastes some of its slab is held back, and more so the more it wastes.
fn thrift(board: Board, piece: Piece) -> F64 {
  (used, area) = (piece.width * piece.height, board.pallets[piece.kind].area)
  if used == area { 1.0 } else { (F64(used) / F64(area)).powi(3) / 50.0 }
}

// The ways to cover the target that has the fewest, or none if all are covered. Taking the
// tightest spot first finds dead ends early.
fn Backtracker.fewest_choices(
  edit self,
  edit board: Board,
  targets: [Cell],
  limits: Limits,
  effort_limit: Int,
) -> List<Piece>? {
  @effort += targets.size
  var fewest: List<Piece>? = none
  for cell in targets {
    if not board.is_nook(cell) { continue }
    choices = @choices_at(edit board, cell, limits)
    if choices.size <= 1 { return choices }

    // With cuts, looking at all the nooks of a curved edge could take far more effort than is left.
    if @effort > effort_limit and board.may_cut() { return choices }
    if fewest is some(best) and best.size <= choices.size { continue }
    fewest = choices
  }

  if fewest is not none { return fewest }
  first = try targets.first_where(cell => board.is_bare(cell))
  @choices_at(edit board, first, limits)
}

fn Backtracker.choices_at(edit self, edit board: Board, cell: Cell, limits: Limits) -> List<Piece> {
  if board.may_cut() { return @choices_with_cuts(edit board, cell, limits) }

  var pieces = board.pieces_to_try(cell)
  pieces.retain(piece => board.shortfall + board.shortfall_from(piece) <= limits.shortfall)
  cells_per_size = pieces.sum(piece => piece.width * piece.height) / max(board.pallets.size, 1)
  @effort += max(cells_per_size, effort_per_fit)
  pieces.retain(piece => board.fits(piece) and board.twins + board.twins_of(piece) <= limits.twins)
  pieces
}

fn Backtracker.choices_with_cuts(
  edit self,
  edit board: Board,
  cell: Cell,
  limits: Limits,
) -> List<Piece> {
  // One offer mustn't use up the effort for a whole patch.
  offer = board.offer(cell, min(limits.effort / 20, max_cells_per_shape))
  @effort += effort_per_offer + offer.cells_seen / max(board.pallets.size, 1)
  if not offer.has_every_piece { @has_skipped_pieces = true }
  offer.pieces.filter(piece => {
    board.cuts + Int(piece.is_cut) <= limits.cuts
      and board.shortfall + board.shortfall_from(piece) <= limits.shortfall
      and not (limits.counts_waste and board.final_shortfall_with(piece) > limits.shortfall)
      and board.fits(piece)
      and board.twins + board.twins_of(piece) <= limits.twins
  })
}
