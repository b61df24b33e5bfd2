// Finds a laying plan for a site.
import ./backtrack { Backtracker, Limits }
import ./board { Board }
import ./plan { Plan }
import ./site { Site, Slab }
import ./sweep
import ./trade

pub type Verdict =
  | complete
  | impossible  // Every layout was ruled out.
  | gave_up

pub data Design { plan: Plan, verdict: Verdict }

const exhaustive_steps = 20_000_000
const sweep_steps = 200_000_000
const trade_steps = 200_000_000

pub fn design(site: Site, seed: Int) -> Design {
  var board = Board(site), backtracker = Backtracker(board, seed)
  outcome = backtracker.fill(edit board, board.bare_cells(), Limits {
    steps: exhaustive_steps,
    shortfall: 0,
  })

  if outcome is not :filled {
    sweep.fill(edit board, edit backtracker, sweep_steps)
    trade.repay(edit board, edit backtracker, trade_steps)
  }

  slabs = slabs_in_stock(board)
  plan = plan.check(site, slabs) catch violation { panic("the search broke a rule: {violation}") }
  verdict: Verdict = if plan.is_complete() {
    :complete
  } else if outcome is :impossible {
    :impossible
  } else {
    :gave_up
  }

  Design { plan, verdict }
}

// Leaves out the borrowed slabs. They're the last of each size, so the gaps gather at the bottom.
fn slabs_in_stock(board: Board) -> List<Slab> {
  var left = board.pallets.map(pallet => pallet.count), slabs = List<Slab>()
  for piece in board.pieces() {
    left[piece.kind] -= 1
    if left[piece.kind] >= 0 { slabs.push(board.slab(piece)) }
  }

  slabs
}
