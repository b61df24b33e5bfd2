// Finds a laying plan for a site.
import ./backtrack { Backtracker }
import ./board { Board }
import ./plan { Plan }
import ./site { Site }
import ./sweep

pub type Verdict =
  | complete
  | impossible  // Every layout was ruled out.
  | gave_up

pub data Design { plan: Plan, verdict: Verdict }

const exhaustive_steps = 20_000_000
const sweep_steps = 200_000_000

pub fn design(site: Site, seed: Int) -> Design {
  var board = Board(site), backtracker = Backtracker(board, seed)
  outcome = backtracker.fill(edit board, board.bare_cells(), exhaustive_steps)
  if outcome is not :filled { sweep.fill(edit board, edit backtracker, sweep_steps) }
  slabs = board.pieces().map(piece => board.slab(piece))
  plan = plan.check(site, slabs) catch violation { panic("the search broke a rule: {violation}") }
  verdict: Verdict = if plan.is_complete() {
    :complete
  } else if outcome is :impossible {
    :impossible
  } else {
    :gave_up
  }

  Design { plan, verdict }
}
