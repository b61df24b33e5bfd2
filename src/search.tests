import ./gardens { garden, rectangle }
import ./site { Ground, Slab, SlabSize }

test "finds the pinwheel, the only way to pave 3 by 3 with these slabs" {
  found = design(garden(2, "2x1 4, 1x1 1", rectangle(3, 3)), each(1..5))
  expect found.verdict == :complete
  expect found.plan.slabs.has(Slab { x: 1, y: 1, width: 1, height: 1 })
}

test "knows that no layout exists" {
  expect design(garden(9, "1x1 4", rectangle(2, 2)), 1).verdict == :impossible
  expect design(garden(1, "2x1 2", rectangle(2, 2)), 1).verdict == :impossible
  expect design(garden(9, "5x5 9", rectangle(4, 4)), 1).verdict == :impossible
}

test "a seed repeats its plan, and another seed gives another" {
  site = garden(5, "1x1 20, 2x1 20, 2x2 20", rectangle(7, 6))
  expect design(site, 1).plan.slabs == design(site, 1).plan.slabs
  expect design(site, 1).plan.slabs != design(site, 2).plan.slabs
}

test "paves a patio that's too large to backtrack over at once" {
  site = garden(6, "1x1 400, 2x1 500, 2x2 400, 3x2 350", rectangle(60, 60))
  expect design(site, each(1..3)).verdict == :complete
}

// The model tries every slab on the first bare square, and leaves all the rules to the check.
fn can_be_finished(site: Site, slabs: List<Slab>) -> Bool {
  partial = plan.check(site, slabs) catch _ { return false }
  square = partial.bare.keys().min_by(square => (square.y, square.x)) else return true
  site.stock.keys().any(size => {
    flat = Slab { x: square.x, y: square.y, width: size.long, height: size.short }
    turned = Slab { ..flat, width: size.short, height: size.long }
    can_be_finished(site, slabs + [flat])
      or (turned != flat and can_be_finished(site, slabs + [turned]))
  })
}

type Small = Int where 1 <= it <= 4
type Few = Int where 0 <= it <= 5

test "paves a small patio whenever it can be paved" (
  width: Small,
  height: Small,
  pits: List<(Small, Small)>,
  counts: [Few; 5],
  seam_limit: Small,
  seed: u8,
) {
  var rows = List.filled(height, List.filled(width, Ground.paving))
  for (x, y) in pits.first_items(3) { rows[y % height][x % width] = :tree_pit }
  var site = Site { rows, stock: Map(), seam_limit }
  for i, (long, short) in [(1, 1), (2, 1), (3, 1), (2, 2), (3, 2)] {
    site.stock[SlabSize.of(long, short)] = counts[i]
  }

  found = design(site, seed)
  expect found.plan.is_complete() == can_be_finished(site, [])
  expect found.verdict != :gave_up
}

test "uses up a stock that has nothing to spare" {
  site = garden(5, "1x1 22, 2x1 34, 2x2 26, 3x2 21", rectangle(20, 16))
  found = design(site, each(1..4))
  expect found.verdict == :complete
  expect found.plan.spares.values() == [0, 0, 0, 0]
}

test "with too little stock, every slab is still laid" {
  found = design(garden(6, "1x1 10, 2x1 10, 2x2 10", rectangle(10, 8)), each(1..4))
  expect found.plan.bare.size == 10
  expect found.plan.spares.values() == [0, 0, 0]
}
