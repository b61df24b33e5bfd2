// How much effort the stages of the search may spend. A unit is about what it takes to look at one
// cell. Effort is counted and not timed, so that a seed gives the same plan on any machine.
import ./board { Board }
import ./site { Site }

// With the usual number of sizes, a few hundred million units take a second.
const usual_size_count = 4
const exhaustive_effort = 20_000_000
const effort_per_stage = 100_000_000
const effort_per_stage_per_cell = 50_000
pub const for_restarts = 2_000_000_000
pub const max_restarts = 100

pub fn for_every_layout(board: Board) -> Int { allowance(board, exhaustive_effort) }

// Large slabs cover an area with fewer choices, so they get less effort for it.
pub fn for_stage(board: Board) -> Int {
  allowance(board, effort_per_stage + effort_per_stage_per_cell * board.area / board.shortest_side)
}

// A unit takes longer when there are many sizes to try, so fewer are allowed.
pub fn allowance(board: Board, effort: Int) -> Int {
  effort * usual_size_count / max(board.pallets.size, usual_size_count)
}

// A unit takes longer with cuts too, and that search may follow a whole one without them.
pub fn with_cuts(effort: Int) -> Int { effort / 4 }

// Each new lattice has to look at the squares again, to find its cells and the shapes of its
// pieces.
pub fn cost_of_lattice(site: Site) -> Int { 10 * site.area() }
