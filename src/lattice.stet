// A paver runs one pattern over the whole patio, and cuts it where it meets an edge. So the search
// with cuts works on a lattice: a Grid that's in step with the slabs, though not with the outline.
// That's far quicker than working in squares, but it can lose layouts.
import ./backtrack { Backtracker }
import ./grid { Grid }
import ./site { Length, Line, Site }

// A lattice is refined more than once only if that leaves the patio at most this many cells.
const max_fine_cells = 10_000

// The sizes of cell to try, in order. The first suits all the slabs in stock, except perhaps a few
// odd ones. Finer ones let slabs of one size be staggered, and the rest suit more sizes or fewer.
pub fn scales(site: Site) -> List<Length> {
  (area, steps) = (site.area(), common_steps(site))
  usual = steps.first_where(step => step.left_out <= area / 10) else panic("the last suits all")
  var scale = usual.length, found: List<Length> = [scale]
  while scale > 1 {
    scale /= least_factor(scale)
    if found.size == 1 or area / (scale * scale) <= max_fine_cells { found.push(scale) }
  }

  for step in reverse steps { found.push_unique(step.length) }
  found
}

// A length that divides the sides of some of the slabs, and the area of the others.
data Step { length: Length, left_out: i128 }

// Takes the sizes from the most stone to the least, and lists what divides all their sides, from
// when there's enough for the patio.
fn common_steps(site: Site) -> List<Step> {
  has_stock = site.stock.any((_, count) => count > 0)
  pallets = site.stock
    .map((size, count) => (size, i128(count) * size.area()))
    .filter(((_, stone)) => stone > 0 or not has_stock)
    .sorted_by(((_, stone)) => -stone)
  var steps = List<Step>(), length = 0, left_out: i128 = 0, lacking = i128(site.area())
  for (_, stone) in pallets { left_out += stone }
  for (size, stone) in pallets {
    length = length.gcd(size.long).gcd(size.short)
    left_out -= stone
    lacking -= stone
    if lacking <= 0 or left_out == 0 { steps.push(Step { length, left_out }) }
  }

  steps
}

fn least_factor(number: Int) -> Int {
  for factor in 2..=number.isqrt() {
    if number % factor == 0 { return factor }
  }

  number
}

// The places where a lattice of one scale could start, with the most promising first.
pub type Lattices { scale: Length, lefts: List<Int>, tops: List<Int> }

pub fn Lattices.new(site: Site, scale: Length) -> Lattices {
  Lattices { scale, lefts: origins(site, scale, :row), tops: origins(site, scale, :column) }
}

// The first attempt gets the best one, and later attempts stray further.
pub fn Lattices.pick(self, attempt: Size, edit backtracker: Backtracker) -> Grid {
  left = early_item(@lefts.first_items(attempt + 1), edit backtracker)
  top = early_item(@tops.first_items(attempt + 1), edit backtracker)
  Grid { scale: @scale, left, top }
}

fn early_item(items: [Int], edit backtracker: Backtracker) -> Int {
  last = backtracker.between(0, items.size - 1)
  items[backtracker.between(0, last)]
}

// What the joints would meet, if they crossed the rows or the columns at `offset` and in step with
// it.
data Fit { offset: Int, gaps: Int = 0, edges: Int = 0 }

// A gap that's narrower than a cell comes first, since it would be a slot or a hole in some slab
// unless a joint met it. After that, each edge that a joint meets saves some sawing.
fn origins(site: Site, scale: Length, line: Line) -> List<Int> {
  (width, height) = (site.width(), site.height())
  (line_count, line_length) = if line is :row { (height, width) } else { (width, height) }
  var fits = List.filled_by(min(scale, line_length + 1), offset => Fit { offset })
  for index in 0..line_count {
    var was_paving = false, last_edge: Int? = none
    for at in 0..=line_length {
      (x, y) = if line is :row { (at, index) } else { (index, at) }
      is_paving = site.ground(x, y) is :paving
      if is_paving == was_paving { continue }

      fits[at % scale].edges += 1
      if is_paving and last_edge is some(start) and at - start < scale {
        for joint in start..=at { fits[joint % scale].gaps += 1 }
      }

      was_paving = is_paving
      last_edge = at
    }
  }

  fits.sort_by(fit => (-fit.gaps, -fit.edges))
  fits.map(fit => if fit.offset == 0 { 0 } else { fit.offset - scale })
}
