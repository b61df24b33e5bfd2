// Fills a patio of any size, a cell at a time. Backtracking over all of it would spend its time
// undoing recent slabs that have nothing to do with a dead end. So when a cell can't be covered,
// this lifts the slabs around that cell instead, and backtracks over just that patch.
import ./backtrack { Backtracker, Limits }
import ./board { Board, Cell }
import ./patch

const tries_per_cell = 40
const effort_per_try = 100_000

// Leaves bare the cells that it can't cover. Once `max_effort` are spent it stops lifting slabs,
// but still lays one wherever one fits. After as many again, it only lays them in nooks.
pub fn fill(
  edit board: Board,
  edit backtracker: Backtracker,
  max_effort: Int,
  may_borrow: Bool = true,
  from_fixed: Bool = false,
) {
  each_try = Limits {
    effort: effort_per_try,
    shortfall: if may_borrow { Int.max_value() } else { 0 },
  }

  one_slab = Limits { ..each_try, effort: max_effort }
  effort_limit = backtracker.effort + max_effort
  var has_hole = false
  for cell in laying_order(board, from_fixed) {
    if has_hole and is_passed_over(board, cell) { continue }
    if backtracker.effort > effort_limit + max_effort and not board.is_nook(cell) { continue }
    if backtracker.fill(edit board, [cell], one_slab) is :filled { continue }
    for attempt in 0..tries_per_cell {
      if backtracker.effort > effort_limit { break }
      radius = 1 + attempt * 2 * board.usual_side() / tries_per_cell
      if patch.relay(edit board, edit backtracker, cell, radius, each_try) { break }
    }

    if board.is_bare(cell) { has_hole = true }
  }
}

// Beyond a hole, cell after cell may be out in the open, where a large slab could lie over it in
// thousands of ways. Trying just the pegs there misses no place for a slab.
fn is_passed_over(board: Board, cell: Cell) -> Bool {
  not board.is_peg(cell) and board.neighbors(cell).all(neighbor => board.is_bare(neighbor))
}

// Works from the far ends of the patio back toward its last cell, as a paver works toward the gate.
// The bare ground stays in one piece, so no wing is cut off with an area that can't be paved.
//
// `from_fixed` first works outward from the fixed slabs, so that the pattern is in step with them.
fn laying_order(board: Board, from_fixed: Bool = false) -> List<Cell> {
  var order = List<Cell>(), seen = Set<Cell>()
  cells = board.bare_cells()
  if from_fixed {
    starts = cells.filter(cell => board.neighbors(cell).any(other => board.is_fixed(other)))
    for start in starts.sorted_by(cell => not board.is_nook(cell)) {
      spread(board, start, edit order, edit seen)
    }
  }

  outward = order.size
  for gate in reverse cells { spread(board, gate, edit order, edit seen) }
  order[outward..].reverse()
  order
}

// Adds the bare cells that can be reached from the start and haven't been seen, nearest first.
fn spread(board: Board, start: Cell, edit order: List<Cell>, edit seen: Set<Cell>) {
  if not seen.add(start) { return }
  var next = order.size
  order.push(start)
  while next < order.size {
    for neighbor in board.neighbors(order[next]) {
      if board.is_bare(neighbor) and seen.add(neighbor) { order.push(neighbor) }
    }

    next += 1
  }
}
