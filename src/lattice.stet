// A paver runs one pattern over the whole patio, and cuts it where it meets an edge. So the search
// with cuts works on a lattice: a Grid that's in step with the slabs, though not with the outline.
// That's far quicker than working in squares, but it can lose layouts.
import ./backtrack { Backtracker }
import ./fixing { Anchor }
import ./grid { Grid }
import ./odd_sizes
import ./site { Length, Line, Site }

// A lattice is refined more than once only if that leaves the patio at most this many cells.
const max_fine_cells = 10_000
const max_other_scales = 3

// The sizes of cell to try, in order.
pub fn scales(site: Site) -> List<Length> {
  preferred = scales_for_stock(fixing.remainder(site))
  Set.of(preferred.map(scale => Anchor(site, scale).scale)).keys()
}

// The first suits all the slabs in stock, except perhaps a few odd ones. Finer ones let slabs of
// one size be staggered, and the rest suit more sizes or fewer.
fn scales_for_stock(site: Site) -> List<Length> {
  (area, steps) = (site.area(), odd_sizes.lattice_steps(site))
  var scale = odd_sizes.first_lattice_step(site, steps), found: List<Length> = [scale]
  while scale > 1 {
    scale /= least_factor(scale)
    if found.size == 1 or area / (scale * scale) <= max_fine_cells { found.push(scale) }
  }

  for step in steps.first_items(max_other_scales) { found.push_unique(step) }
  found
}

fn least_factor(number: Int) -> Int {
  for factor in 2..=number.isqrt() {
    if number % factor == 0 { return factor }
  }

  number
}

// The places where a lattice of one scale could start, with the most promising first.
pub type Lattices { scale: Length, lefts: List<Int>, tops: List<Int> }

pub fn Lattices.new(site: Site, preferred: Length) -> Lattices {
  Anchor { scale, x, y } = Anchor(site, preferred)
  Lattices {
    scale,
    lefts: if x is some(joint) { [origin_for(joint, scale)] } else { origins(site, scale, :row) },
    tops: if y is some(joint) { [origin_for(joint, scale)] } else { origins(site, scale, :column) },
  }
}

// Just the most promising places each way.
pub fn Lattices.best(self, count: Size) -> Lattices {
  Lattices { scale: @scale, lefts: @lefts.first_items(count), tops: @tops.first_items(count) }
}

// Any of them, though the more promising are likelier.
pub fn Lattices.pick(self, edit backtracker: Backtracker) -> Grid {
  left = early_item(@lefts, edit backtracker)
  top = early_item(@tops, edit backtracker)
  Grid { scale: @scale, left, top }
}

fn early_item(items: [Int], edit backtracker: Backtracker) -> Int {
  last = backtracker.between(0, items.size - 1)
  items[backtracker.between(0, last)]
}

// What the joints would meet, if they crossed the rows or the columns at `offset` and in step with
// it.
data Fit { offset: Int, gaps: Int = 0, edges: Int = 0 }

// A gap that's narrower than a cell comes first, since it would be a slot or a hole in some slab
// unless a joint met it. After that, each edge that a joint meets saves some sawing.
fn origins(site: Site, scale: Length, line: Line) -> List<Int> {
  (width, height) = (site.width(), site.height())
  (line_count, line_length) = if line is :row { (height, width) } else { (width, height) }
  var fits = List.filled_by(min(scale, line_length + 1), offset => Fit { offset })
  for index in 0..line_count {
    var was_paving = false, last_edge: Int? = none
    for at in 0..=line_length {
      (x, y) = if line is :row { (at, index) } else { (index, at) }
      is_paving = site.ground(x, y) is :paving
      if is_paving == was_paving { continue }

      fits[at % scale].edges += 1
      if is_paving and last_edge is some(start) and at - start < scale {
        for joint in start..=at { fits[joint % scale].gaps += 1 }
      }

      was_paving = is_paving
      last_edge = at
    }
  }

  fits.sort_by(fit => (-fit.gaps, -fit.edges))
  fits.map(fit => origin_for(fit.offset, scale))
}

// The first cell starts at the edge of the grid, or just before it.
fn origin_for(joint: Int, scale: Length) -> Int { joint - joint.round_up(scale) }
