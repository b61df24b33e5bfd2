// One size that's out of step with the rest makes the search work on a fine grid. There it lays
// slabs out of step with each other, and leaves gaps that nothing could fill.
//
// The search avoids odd sizes in three ways. Each has its own aim, and so its own test:
// - A lattice leaves them out, in the hope of finishing the patio from stock. So `lattice_steps`
//   weighs the stock against the patio, and a size that's out of stock doesn't count.
// - A pass sets them aside, in the hope of at least a shopping list. So `set_aside` weighs them
//   against the rest of the stock, which needn't be enough, and a size that's out of stock counts.
// - An attempt doesn't borrow one that's only there to be fixed. There's none of it left, so
//   `fixed_kinds` weighs nothing.
import ./board { Board }
import ./fixing
import ./site { Count, Length, Site, SlabSize }
import ./stretches

// Odd slabs of up to this area are worth giving up for a coarser step.
const percent_for_coarser_step = 10

// This is stricter, since a search that begins without the odd slabs may never come back to them.
const percent_to_set_aside_at_once = 5
const max_quick_cells = 10_000

// The largest step that suits each set of these sizes, finest first.
fn common_steps(sizes: [SlabSize]) -> List<Int> {
  var steps = Set<Int>()
  for size in sizes {
    own = size.long.gcd(size.short)
    steps.extend([own] + steps.keys().map(other => other.gcd(own)))
  }

  steps.keys().sorted()
}

// Of some sizes, how many are out of step, and the area of their stock and of the others'.
data Weights { odd_count: Int = 0, odd_area: i128 = 0, usual_area: i128 = 0 }

fn weigh(site: Site, sizes: [SlabSize], step: Length) -> Weights {
  var weights = Weights {}
  for size in sizes {
    area = i128(site.stock[size]) * size.area()
    if size.is_in_step(step) {
      weights.usual_area += area
    } else {
      weights.odd_count += 1
      weights.odd_area += area
    }
  }

  weights
}

fn is_within(percent: Int, part: i128, whole: i128) -> Bool { 100 * part <= percent * whole }

// The step that suits every slab in stock, and then each coarser one whose slabs are enough for the
// patio. If there's no stock, it goes by the sizes that are listed.
pub fn lattice_steps(site: Site) -> List<Int> {
  has_stock = site.stock.any((_, count) => count > 0)
  sizes = site.stock.keys().filter(size => site.stock[size] > 0 or not has_stock)
  (area, steps) = (site.area(), common_steps(sizes))
  steps.filter(step => step == steps[0] or weigh(site, sizes, step).usual_area >= area)
}

// The coarsest of those that leaves out little. A slab that's too large for the grid isn't weighed,
// though it may be cut, since just one would outweigh the patio.
pub fn first_lattice_step(site: Site, steps: [Int]) -> Length {
  (area, sizes) = (site.area(), site.stock.keys().filter(size => site.has_room_for(size)))
  steps.last_where(step => {
    is_within(percent_for_coarser_step, weigh(site, sizes, step).odd_area, area)
  }) else panic("the finest suits all")
}

// The site without its oddest sizes, apart from any slabs of theirs that are fixed. It's none if no
// size is odd, or if the rest couldn't finish the patio however many were bought.
pub fn set_aside(site: Site) -> Site? {
  rest = fixing.remainder(site)
  step = try usual_step(rest)
  var stock = Map<SlabSize, Count>()
  for size, count in site.stock {
    fixed_count = count - rest.stock[size]
    if size.is_in_step(step) {
      stock[size] = count
    } else if fixed_count > 0 {
      stock[size] = fixed_count
    }
  }

  if stock == site.stock { none } else { Site { ..copy site, stock } }
}

// The same, but only if the search may as well begin without them: they'd pave little of a patio
// that the stock can't finish anyway, and that has so many cells with them that it's slow.
pub fn set_aside_at_once(site: Site) -> Site? {
  (area, usable_area) = (site.area(), site.usable_area())
  cell = try common_steps(site.stock.keys()).first()
  if area <= max_quick_cells * i128(cell * cell) or usable_area >= area { return none }
  plainer = try set_aside(site)
  odd_area = usable_area - plainer.usable_area()
  if is_within(percent_to_set_aside_at_once, odd_area, area) { plainer } else { none }
}

// A step that suits most of the sizes or most of the stock, but not every size. It's the coarsest
// that leaves out little of the stock, or else the one that leaves out least.
fn usual_step(site: Site) -> Length? {
  sizes = site.stock.keys().filter(size => site.can_use(size))
  steps = common_steps(sizes).filter(step => {
    Weights { odd_count, odd_area, usual_area } = weigh(site, sizes, step)
    suits_most = odd_count <= sizes.size - odd_count or odd_area < usual_area
    odd_count > 0
      and suits_most
      and (site.may_cut() or stretches.first_out_of_step(site, step) is none)
  })

  steps.min_by(step => {
    Weights { odd_area, usual_area, .. } = weigh(site, sizes, step)
    is_little = is_within(percent_for_coarser_step, odd_area, odd_area + usual_area)
    (if is_little { 0 } else { odd_area }, -step)
  })
}

// The sizes that the fixed slabs on a new board use up, and that are out of step with all the rest.
pub fn fixed_kinds(board: Board) -> List<Size> {
  var kinds = List<Size>()
  for kind, pallet in board.pallets {
    if pallet.laid == 0 or pallet.laid < pallet.count { continue }
    others = board.pallets.map(other => other.size).filter(size => size != pallet.size)
    if common_steps(others).first() is some(step) and not pallet.size.is_in_step(step) {
      kinds.push(kind)
    }
  }

  kinds
}
