// A slow, plain paver for the tests. It's written from the spec, and calls nothing in the search or
// in the check.
import random { Rng }
import ./site { Count, Ground, Site, Slab, SlabSize, Square }

// For each square, the index of the slab on it, or one of these.
type Grid = List<List<Int>>
const bare = -1
const no_paving = -2

fn empty_grid(site: Site) -> Grid {
  site.rows.map(row => row.map(ground => if ground is :paving { bare } else { no_paving }))
}

fn owner(grid: Grid, x: Int, y: Int) -> Int {
  if 0 <= y < grid.size and 0 <= x < grid[y].size { grid[y][x] } else { no_paving }
}

fn differ(a: Int, b: Int) -> Bool { a >= 0 and b >= 0 and a != b }

// Whether a long seam starts at the top left of this square, or four slabs meet there.
fn has_fault_at(grid: Grid, limit: Int, x: Int, y: Int) -> Bool {
  var across = 0, down = 0
  while differ(owner(grid, x + across, y - 1), owner(grid, x + across, y)) { across += 1 }
  while differ(owner(grid, x - 1, y + down), owner(grid, x, y + down)) { down += 1 }
  if across > limit or down > limit { return true }

  (a, b) = (owner(grid, x - 1, y - 1), owner(grid, x, y - 1))
  (c, d) = (owner(grid, x - 1, y), owner(grid, x, y))
  differ(a, b) and differ(c, d) and differ(a, c) and differ(b, d)
}

fn has_fault(grid: Grid, limit: Int) -> Bool {
  for y, row in grid {
    for x, index in row {
      if index >= 0 and has_fault_at(grid, limit, x, y) { return true }
    }
  }

  false
}

// The paving beneath a slab, in reading order.
pub fn piece(site: Site, slab: Slab) -> List<Square> {
  var squares = List<Square>()
  for y, row in site.rows {
    if y < slab.y or y >= slab.y + slab.height { continue }
    for x, ground in row {
      if ground is :paving and slab.x <= x < slab.x + slab.width { squares.push(Square { x, y }) }
    }
  }

  squares
}

fn are_side_by_side(a: Square, b: Square) -> Bool { (a.x - b.x).abs() + (a.y - b.y).abs() == 1 }

fn hangs_together(squares: [Square]) -> Bool {
  var reached: List<Square> = [squares.first() else return false]
  while reached.size < squares.size {
    next = squares.first_where(a => not reached.has(a) and reached.any(b => are_side_by_side(a, b)))
    reached.push(next else return false)
  }

  true
}

fn is_long_run(places: [Int], narrowest: Int) -> Bool {
  places.size >= narrowest and places[places.size - 1] - places[0] == places.size - 1
}

pub fn is_sound(squares: [Square], narrowest: Int) -> Bool {
  squares.all(a => is_long_run(squares.filter(b => b.y == a.y).map(b => b.x), narrowest))
    and squares.all(a => is_long_run(squares.filter(b => b.x == a.x).map(b => b.y), narrowest))
    and hangs_together(squares)
}

// It's none if the slab would break a rule other than the stock's.
fn with_slab(site: Site, grid: Grid, slab: Slab, index: Int) -> Grid? {
  var next = copy grid, overhangs = false
  for y in slab.y..slab.y + slab.height {
    for x in slab.x..slab.x + slab.width {
      if owner(grid, x, y) >= 0 { return none }
      if owner(grid, x, y) == bare { next[y][x] = index } else { overhangs = true }
    }
  }

  if overhangs {
    narrowest = try site.narrowest_cut
    if not is_sound(piece(site, slab), narrowest) { return none }
  }

  if has_fault(next, site.seam_limit) { none } else { next }
}

fn first_bare(grid: Grid) -> (Size, Size)? {
  y = try grid.find_where(row => row.has(bare))
  (try grid[y].find(bare), y)
}

// A whole slab has to start on the first bare square, but one that's cut could lie anywhere over
// it.
pub fn shifts(site: Site, slab: Slab) -> List<Slab> {
  count = if site.narrowest_cut is none { 1 } else { slab.width * slab.height }
  List.filled_by(count, i => Slab {
    ..slab,
    x: slab.x - i % slab.width,
    y: slab.y - i / slab.width,
  })
}

// Tries every slab, both ways round, on the first bare square.
fn can_be_finished(site: Site, grid: Grid, slabs: List<Slab>) -> Bool {
  (x, y) = first_bare(grid) else return true
  for size, count in site.stock {
    flat = Slab { x, y, width: size.long, height: size.short }
    turned = Slab { x, y, width: size.short, height: size.long }
    if slabs.count(slab => slab.size() == size) >= count { continue }
    turns = if flat == turned { 1 } else { 2 }
    for slab in [flat, turned][..turns].flat_map(each => shifts(site, each)) {
      next = with_slab(site, grid, slab, slabs.size) else continue
      if can_be_finished(site, next, slabs + [slab]) { return true }
    }
  }

  false
}

fn grid_with(site: Site, slabs: [Slab]) -> Grid {
  var grid = empty_grid(site)
  for index, laid in slabs {
    for square in piece(site, laid) { grid[square.y][square.x] = index }
  }

  grid
}

// Whether one more slab can be laid, whatever the stock. The ground that's still bare counts as
// another slab, since some slab has to go there.
pub fn can_add(site: Site, slabs: [Slab], slab: Slab) -> Bool {
  next = with_slab(site, grid_with(site, slabs), slab, slabs.size) else return false
  filled = next.map(row => row.map(index => if index == bare { slabs.size + 1 } else { index }))
  not has_fault(filled, site.seam_limit)
}

pub fn has_layout(site: Site) -> Bool {
  can_be_finished(site, grid_with(site, site.fixed), site.fixed)
}

// Whether this slab can be fixed as well as those that are.
pub fn can_fix(site: Site, slab: Slab) -> Bool {
  in_use = site.fixed.count(other => other.size() == slab.size())
  piece(site, slab).size == slab.width * slab.height
    and in_use < (site.stock.get(slab.size()) else 0)
    and with_slab(site, grid_with(site, site.fixed), slab, site.fixed.size) is not none
}

// It's of a listed size, and starts somewhere on the grid.
pub fn random_slab(site: Site, edit rng: Rng) -> Slab {
  size = site.stock.keys()[rng.below(site.stock.size)]
  (width, height) = if rng.below(2) == 0 {
    (size.long, size.short)
  } else {
    (size.short, size.long)
  }

  Slab { x: rng.below(site.width()), y: rng.below(site.height()), width, height }
}

// Fixes up to three slabs, with no thought for whether the patio can then be finished.
pub fn fix_at_random(edit site: Site, edit rng: Rng) {
  wanted = rng.between(1, 3)
  for _ in 0..20 {
    slab = random_slab(site, edit rng)
    if site.fixed.size < wanted and can_fix(site, slab) { site.fixed.push(slab) }
  }
}

// A patio that's made from its layout, so it's known to have one.
pub data Planted { site: Site, slabs: List<Slab> }

// Drops slabs at random, and keeps those that break no rule. The patio is the ground under them,
// and the stock has nothing to spare.
pub fn planted(width: Int, height: Int, edit rng: Rng) -> Planted {
  rows = List.filled(height, List.filled(width, Ground.paving))
  var site = Site { rows, stock: Map(), seam_limit: rng.between(2, 6) }
  var grid = empty_grid(site), slabs = List<Slab>()
  for _ in 0..8 * width * height {
    (x, y) = (rng.below(width), rng.below(height))
    slab = Slab { x, y, width: rng.between(1, 3), height: rng.between(1, 4) }
    grid = with_slab(site, grid, slab, slabs.size) else continue
    slabs.push(slab)
    site.stock.get_or_insert(slab.size(), 0) += 1
  }

  site.rows = grid.map(row => row.map(index => if index >= 0 { Ground.paving } else { :tree_pit }))
  Planted { site, slabs }
}

// A patio with ragged rows and a few holes, and about as much stock as it needs.
pub fn random_site(width: Int, height: Int, edit rng: Rng) -> Site {
  var rows = List.filled(height, List.filled(width, Ground.paving))
  for _ in 0..rng.below(4) {
    rows[rng.below(height)][rng.below(width)] = if rng.below(2) == 0 { :tree_pit } else { :outside }
  }

  rows[rng.below(height)].truncate(width - rng.below(3))
  var site = Site { rows, stock: Map(), seam_limit: rng.between(2, 6) }
  var sizes = List.filled_by(3, _ => SlabSize.of(rng.between(1, 4), rng.between(1, 3)))
  sizes.extend([SlabSize.of(1, 1), SlabSize.of(2, 1), SlabSize.of(2, 1)])
  var area_to_buy = site.area() + rng.between(-4, 16)
  while area_to_buy > 0 {
    size = sizes[rng.below(sizes.size)]
    site.stock.get_or_insert(size, 0) += 1
    area_to_buy -= size.area()
  }

  site
}

// The same patio on a grid that's `scale` times finer, behind a margin.
pub data Zoom { scale: Int, left: Int, top: Int }

pub fn Zoom.random(edit rng: Rng) -> Zoom {
  scale = rng.between(2, 4)
  Zoom { scale, left: rng.below(scale), top: rng.below(scale) }
}

pub fn Zoom.site(self, site: Site) -> Site {
  var rows = List.filled(@top, List<Ground>()), stock = Map<SlabSize, Count>()
  for row in site.rows {
    wide = List.filled(@left, Ground.outside) + row.flat_map(ground => List.filled(@scale, ground))
    rows.grow_by(@scale, wide)
  }

  for size, count in site.stock {
    stock[SlabSize.of(size.long * @scale, size.short * @scale)] = count
  }

  Site { rows, stock, seam_limit: site.seam_limit * @scale, fixed: @slabs(site.fixed) }
}

pub fn Zoom.slabs(self, slabs: [Slab]) -> List<Slab> {
  slabs.map(slab => Slab {
    x: @left + slab.x * @scale,
    y: @top + slab.y * @scale,
    width: slab.width * @scale,
    height: slab.height * @scale,
  })
}

fn overlap(a: Int, a_length: Int, b: Int, b_length: Int) -> Int {
  min(a + a_length, b + b_length) - max(a, b)
}

fn share_a_joint(a: Slab, b: Slab) -> Bool {
  across = overlap(a.x, a.width, b.x, b.width)
  down = overlap(a.y, a.height, b.y, b.height)
  (across == 0 and down > 0) or (down == 0 and across > 0)
}

// The pairs of one size that share a joint, by comparing every slab with every other.
pub fn count_twins(slabs: [Slab]) -> Int {
  slabs.sum(a => slabs.count(b => a.size() == b.size() and share_a_joint(a, b))) / 2
}

// The same for slabs that may be cut, by comparing every square with every other.
pub fn count_cut_twins(site: Site, slabs: [Slab]) -> Int {
  pieces = slabs.map(slab => piece(site, slab))
  var count = 0
  for i, first in pieces {
    for j, second in pieces[..i] {
      if slabs[i].size() != slabs[j].size() { continue }
      count += Int(first.any(a => second.any(b => are_side_by_side(a, b))))
    }
  }

  count
}
