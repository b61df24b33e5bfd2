// One size that's out of step with the rest makes the search work on a fine grid. There it lays
// slabs out of step with each other, and leaves gaps that nothing could fill.
import ./board { Board }
import ./fixing
import ./site { Count, Length, Site, SlabSize, common_steps }
import ./stretches

const max_quick_cells = 10_000

// The site without its oddest sizes, apart from any slabs of theirs that are fixed. It's none if no
// size is odd, or if the rest couldn't finish the patio however many were bought.
pub fn set_aside(site: Site) -> Site? {
  rest = fixing.remainder(site)
  step = try usual_step(rest)
  var stock = Map<SlabSize, Count>()
  for size, count in site.stock {
    fixed_count = count - rest.stock[size]
    if size.is_in_step(step) {
      stock[size] = count
    } else if fixed_count > 0 {
      stock[size] = fixed_count
    }
  }

  if stock == site.stock { none } else { Site { ..copy site, stock } }
}

// The same, but only if the search may as well begin without them: they'd pave little of a patio
// that the stock can't finish anyway, and that has so many cells with them that it's slow.
pub fn set_aside_at_once(site: Site) -> Site? {
  (area, usable_area) = (site.area(), site.usable_area())
  cell = try common_steps(site.stock.keys()).first()
  if area <= max_quick_cells * i128(cell * cell) or usable_area >= area { return none }
  plainer = try set_aside(site)
  if 20 * i128(usable_area - plainer.usable_area()) <= area { plainer } else { none }
}

// A step that suits most of the sizes or most of the stock, but not every size. It's the coarsest
// that leaves out under a tenth of the stock, or else the one that leaves out least.
fn usual_step(site: Site) -> Length? {
  sizes = site.stock.keys().filter(size => site.may_cut() or site.has_room_for(size))
  total = area_of(site, sizes)
  steps = common_steps(sizes).filter(step => {
    odd = out_of_step(sizes, step)
    not odd.is_empty()
      and (2 * odd.size <= sizes.size or 2 * area_of(site, odd) < total)
      and (site.may_cut() or stretches.first_out_of_step(site, step) is none)
  })

  steps.min_by(step => (max(10 * area_of(site, out_of_step(sizes, step)), total), -step))
}

fn out_of_step(sizes: [SlabSize], step: Length) -> List<SlabSize> {
  sizes.filter(size => not size.is_in_step(step))
}

fn area_of(site: Site, sizes: [SlabSize]) -> i128 {
  sizes.sum(size => i128(site.stock[size]) * size.area())
}

// The sizes that the fixed slabs on a new board use up, and that are out of step with all the rest.
pub fn fixed_kinds(board: Board) -> List<Size> {
  var kinds = List<Size>()
  for kind, pallet in board.pallets {
    if pallet.laid == 0 or pallet.laid < pallet.count { continue }
    others = board.pallets.map(other => other.size).filter(size => size != pallet.size)
    if common_steps(others).first() is some(step) and not pallet.size.is_in_step(step) {
      kinds.push(kind)
    }
  }

  kinds
}
