// The last touches to a layout with cuts. They go by the pieces' true shapes, in squares.
import ./cuts
import ./site { Site, Slab, SlabSize }
import ./stand_ins

// Every piece keeps its squares. They're put in reading order, and none is sawn more than it need
// be, or made from a borrowed slab if a spare would do.
pub fn tidy(site: Site, laid: [Slab]) -> List<Slab> {
  var slabs = laid.map(slab => flush(site, slab)).sorted_by(slab => first_square(site, slab))

  // A slab that's saved from the saw is spare in its turn, and may save another.
  while use_spares(site, edit slabs) {}
  use_stand_ins(site, edit slabs)
  slabs
}

fn bounds(site: Site, slab: Slab) -> Slab {
  cuts.bounds(site, slab) else panic("a slab is only laid over paving")
}

// Its row, and then its column.
fn first_square(site: Site, slab: Slab) -> (Int, Int) {
  box = bounds(site, slab)
  var x = box.x
  while site.ground(x, box.y) is not :paving { x += 1 }
  (box.y, x)
}

// Slides a slab that overhangs on opposite sides, so that only one of them has to be sawn.
fn flush(site: Site, slab: Slab) -> Slab {
  box = bounds(site, slab)
  var moved = slab
  for x in [box.x + box.width - slab.width, box.x] {
    if bounds(site, Slab { ..moved, x }) == box { moved.x = x }
  }

  for y in [box.y + box.height - slab.height, box.y] {
    if bounds(site, Slab { ..moved, y }) == box { moved.y = y }
  }

  moved
}

// A count is negative if slabs of that size were borrowed.
pub fn left_over(site: Site, slabs: [Slab]) -> Map<SlabSize, Int> {
  var left = Map<SlabSize, Int>()
  for size, count in site.stock { left[size] = count }
  for slab in slabs { left[slab.size()] -= 1 }
  left
}

// Lays a spare slab wherever another was cut to its size, and returns whether there were any.
fn use_spares(site: Site, edit slabs: List<Slab>) -> Bool {
  var left = left_over(site, slabs), has_swapped = false
  for edit slab in slabs {
    plain = cuts.plain_rectangle(site, slab) else continue
    if left.get(plain.size()) is some(spare) and spare > 0 {
      left[plain.size()] -= 1
      left[slab.size()] += 1
      slab = plain
      has_swapped = true
    }
  }

  has_swapped
}

// While a size is overdrawn, makes its pieces from the smallest spares that would do.
fn use_stand_ins(site: Site, edit slabs: List<Slab>) {
  (fixed, sizes) = (Set.of(site.fixed), site.stock.keys().sorted_by(size => size.area()))
  var left = left_over(site, slabs)
  for edit slab in reverse slabs {
    for size in sizes {
      if left[slab.size()] >= 0 or left[size] <= 0 or fixed.has(slab) { continue }
      spare = stand_ins.find(site, slab, size) else continue
      left[size] -= 1
      left[slab.size()] += 1
      slab = flush(site, spare)
    }
  }
}

// The pairs of pieces that share a joint, and are cut from slabs of one size.
pub fn count_twins(site: Site, slabs: [Slab]) -> Int {
  var owners = site.rows.map(row => List<Size?>.filled(row.size, none))
  var pairs = Set<(Size, Size)>()
  for i, slab in slabs {
    box = bounds(site, slab)
    for y in box.y..box.y + box.height {
      for x in box.x..box.x + box.width {
        if site.ground(x, y) is not :paving { continue }
        owners[y][x] = i
        for (column, row) in [(x - 1, y), (x + 1, y), (x, y - 1), (x, y + 1)] {
          if site.ground(column, row) is not :paving { continue }
          other = owners[row][column] else continue
          if other != i and slabs[other].size() == slab.size() { _ = pairs.add((other, i)) }
        }
      }
    }
  }

  pairs.size
}
