// Covers a set of cells by backtracking: lay a slab, try the rest, and lift it again at a dead end.
import random { Rng }
import ./board { Board, Cell, Piece }
import ./mix { Mix }

pub type Outcome = filled | impossible | out_of_steps

// The board's shortfall and twins may not go above these. Laying a slab never lowers either.
pub data Limits { steps: Int, shortfall: Int = Int.max_value(), twins: Int = Int.max_value() }

// Effort is counted in steps and not in seconds, so that a seed gives the same plan on any machine.
pub type Backtracker { rng: Rng, mix: Mix, pub readonly steps: Int = 0 }

// Trying small slabs at one cell takes about as long as looking at this many cells. Large ones pay
// for the cells that they'd cover.
const steps_per_fit = 40

pub fn Backtracker.new(board: Board, seed: Int) -> Backtracker {
  Backtracker { rng: random.new(seed), mix: Mix(board) }
}

pub fn Backtracker.between(edit self, low: Int, high: Int) -> Int { @rng.between(low, high) }

pub fn Backtracker.shuffled(edit self, take pieces: List<Piece>) -> List<Piece> {
  var order = pieces
  @rng.shuffle(edit order)
  order
}

// Slabs may reach beyond the targets, onto other bare cells. Unless the outcome is `filled`, the
// board is left as it was.
pub fn Backtracker.fill(edit self, edit board: Board, targets: [Cell], limits: Limits) -> Outcome {
  @descend(edit board, targets, limits, @steps + limits.steps)
}

// Each level covers a target and pays a step for every target, so the depth is at most the square
// root of the steps allowed.
fn Backtracker.descend(
  edit self,
  edit board: Board,
  targets: [Cell],
  limits: Limits,
  last_step: Int,
) -> Outcome {
  var choices = @fewest_choices(board, targets, limits) else return :filled
  if not choices.is_empty() and @steps > last_step { return :out_of_steps }

  while not choices.is_empty() {
    piece = @draw(board, edit choices)
    board.lay(piece)
    outcome = @descend(edit board, targets, limits, last_step)
    if outcome is :filled { return outcome }
    board.lift(piece)
    if outcome is :out_of_steps { return outcome }
  }

  :impossible
}

// Removes one of the choices at random, by the mix's weights.
fn Backtracker.draw(edit self, board: Board, edit choices: List<Piece>) -> Piece {
  if choices.size == 1 { return choices.swap_remove(0) }
  weights = choices.map(piece => @mix.weight(board, piece.kind))
  choices.swap_remove(@rng.weighted(weights) else panic("every weight is positive"))
}

// The ways to cover the target that has the fewest, or none if all are covered. Taking the
// tightest spot first finds dead ends early.
fn Backtracker.fewest_choices(
  edit self,
  board: Board,
  targets: [Cell],
  limits: Limits,
) -> List<Piece>? {
  @steps += targets.size
  var fewest: List<Piece>? = none
  for cell in targets {
    if not board.is_nook(cell) { continue }
    choices = @choices_at(board, cell, limits)
    if choices.size <= 1 { return choices }
    if fewest is some(best) and best.size <= choices.size { continue }
    fewest = choices
  }

  if fewest is not none { return fewest }
  @choices_at(board, try targets.first_where(cell => board.is_bare(cell)), limits)
}

fn Backtracker.choices_at(edit self, board: Board, cell: Cell, limits: Limits) -> List<Piece> {
  var pieces = board.pieces_to_try(cell)
  pieces.retain(piece => board.shortfall + board.shortfall_from(piece) <= limits.shortfall)
  cells_per_size = pieces.sum(piece => piece.width * piece.height) / max(board.pallets.size, 1)
  @steps += max(cells_per_size, steps_per_fit)
  pieces.retain(piece => board.fits(piece) and board.twins + board.twins_of(piece) <= limits.twins)
  pieces
}
