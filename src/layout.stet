// Finishes off a board, by turning it into the slabs to lay and the slabs to suggest.
import ./backtrack { Backtracker, Outcome }
import ./board { Board }
import ./relaying
import ./settling
import ./site { Site, Slab }

pub data Layout {
  laid: List<Slab>,
  suggested: List<Slab>,
  has_hole: Bool,  // If so, no slabs are known that would finish it.
}

pub fn Layout.new(site: Site, board: Board) -> Layout {
  slabs = if board.may_cut() { settling.tidy(site, board.slabs()) } else { board.slabs() }
  (laid, suggested) = split_off_suggested(site, slabs)
  Layout { laid, suggested, has_hole: board.has_hole() }
}

pub fn Layout.is_finished(self) -> Bool { not @has_hole and @suggested.is_empty() }

pub fn Layout.suggested_area(self) -> i128 { @suggested.sum(slab => i128(slab.size().area())) }

// Returns the slabs that are in stock, and the last ones of each size that's overdrawn. The
// fixed slabs have first call on the stock.
pub fn split_off_suggested(site: Site, slabs: [Slab]) -> (List<Slab>, List<Slab>) {
  fixed = Set.of(site.fixed)
  var left = settling.left_over(site, site.fixed), laid = List<Slab>(), suggested = List<Slab>()
  for slab in slabs {
    is_fixed = fixed.has(slab)
    if not is_fixed { left[slab.size()] -= 1 }
    if is_fixed or left[slab.size()] >= 0 { laid.push(slab) } else { suggested.push(slab) }
  }

  (laid, suggested)
}

// What a search proposes, before it's checked. The outcome is that of trying every layout.
pub data Proposal { layout: Layout, outcome: Outcome, twins_before: Int, twins_after: Int }

// Breaks up the clusters, unless that moves a borrowed slab to where no spare can stand in for it.
pub fn finish_off(
  site: Site,
  edit board: Board,
  edit backtracker: Backtracker,
  outcome: Outcome,
) -> Proposal {
  before = Layout(site, board)
  twins_before = count_laid_twins(site, edit board, before)
  backtracker.move_to(board)
  relaying.break_up_clusters(edit board, edit backtracker)

  after = Layout(site, board)
  (layout, twins_after) = if before.is_finished() and not after.is_finished() {
    (before, twins_before)
  } else {
    (after, count_laid_twins(site, edit board, after))
  }

  Proposal { layout, outcome, twins_before, twins_after }
}

// With cuts, settling changes the sizes of some slabs, so the twins are counted again in squares.
// That's slow on a fine grid, so for whole slabs the board's own count is used.
fn count_laid_twins(site: Site, edit board: Board, layout: Layout) -> Int {
  if board.may_cut() { return settling.count_twins(site, layout.laid) }

  lifted = board.lift_slabs(layout.suggested)
  twins = board.twins
  for piece in lifted { board.lay(piece) }
  twins
}
