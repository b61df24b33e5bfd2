// With cuts, a patio whose stock is only just enough needs a layout that wastes very little, and
// the search finds one only by luck. That's just the stock that a shopping list leaves the
// homeowner with. So before she's asked for a few more slabs, this works much harder on the
// lattices that came nearest.
//
// It's all or nothing. If its luck could shorten a list, she'd need the same luck after buying.
import ./backtrack { Backtracker }
import ./board { Board }
import ./budget
import ./grid { Grid }
import ./lattice { Lattices }
import ./layout { Layout }
import ./site { Site }
import ./sweep
import ./trade

const max_rounds = 100
const effort_per_sweep = 20_000_000
const shortlist_size = 3

// An attempt that left no hole, and the area of the slabs that she'd have to buy for it.
data Miss { grid: Grid, suggested_area: i128 }

pub type Misses { all: List<Miss> }

pub fn Misses.new() -> Misses { Misses { all: [] } }

pub fn Misses.note(edit self, site: Site, board: Board) {
  if board.has_hole() or not has_enough_stock(site, board) { return }
  @all.push(Miss { grid: board.grid, suggested_area: Layout(site, board).suggested_area() })
  @all.sort_by(miss => miss.suggested_area)
}

// On a lattice, a cell with any paving takes a whole cell of slab.
fn has_enough_stock(site: Site, board: Board) -> Bool {
  i128(board.area) * board.grid.scale * board.grid.scale <= site.usable_area()
}

// The lattice of one of the nearest misses, or now and then another of its scale.
fn Misses.pick(self, site: Site, edit backtracker: Backtracker) -> Grid? {
  worst = try @all.first_items(shortlist_size).last()
  count = @all.count(miss => miss.suggested_area <= worst.suggested_area)
  grid = @all[backtracker.between(0, count - 1)].grid
  if backtracker.between(1, 4) > 1 { return grid }
  Lattices(site, grid.scale).pick(edit backtracker)
}

// A board that the stock finishes, if one is found. Spares may stand in for slabs that it borrows.
pub fn finish(
  site: Site,
  edit misses: Misses,
  edit backtracker: Backtracker,
  max_effort: Int,
) -> Board? {
  effort_before = backtracker.effort
  for round in 0..max_rounds {
    spent = backtracker.effort - effort_before + round * budget.cost_of_lattice(site)
    if spent >= max_effort { break }

    var board = Board.on(site, try misses.pick(site, edit backtracker))
    if not has_enough_stock(site, board) { continue }

    backtracker.move_to(board)
    sweep.fill(edit board, edit backtracker, effort_per_sweep, from_fixed: round % 2 == 1)
    if board.has_hole() { continue }

    trade.haggle(edit board, edit backtracker, max_effort - spent)
    if Layout(site, board).is_finished() { return board }
    misses.note(site, board)
  }

  none
}
