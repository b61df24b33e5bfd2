// A slow, plain paver for the tests. It's written from the spec, and calls nothing in the search or
// in the check.
import ./site { Site, Slab, Square }

// For each square, the index of the slab on it, or one of these.
pub type Grid = List<List<Int>>
const bare = -1
const no_paving = -2

pub fn empty_grid(site: Site) -> Grid {
  site.rows.map(row => row.map(ground => if ground is :paving { bare } else { no_paving }))
}

fn owner(grid: Grid, x: Int, y: Int) -> Int {
  if 0 <= y < grid.size and 0 <= x < grid[y].size { grid[y][x] } else { no_paving }
}

fn differ(a: Int, b: Int) -> Bool { a >= 0 and b >= 0 and a != b }

// Whether a long seam starts at the top left of this square, or four slabs meet there.
fn has_fault_at(grid: Grid, limit: Int, x: Int, y: Int) -> Bool {
  var across = 0, down = 0
  while differ(owner(grid, x + across, y - 1), owner(grid, x + across, y)) { across += 1 }
  while differ(owner(grid, x - 1, y + down), owner(grid, x, y + down)) { down += 1 }
  if across > limit or down > limit { return true }

  (a, b) = (owner(grid, x - 1, y - 1), owner(grid, x, y - 1))
  (c, d) = (owner(grid, x - 1, y), owner(grid, x, y))
  differ(a, b) and differ(c, d) and differ(a, c) and differ(b, d)
}

fn has_fault(grid: Grid, limit: Int) -> Bool {
  for y, row in grid {
    for x, index in row {
      if index >= 0 and has_fault_at(grid, limit, x, y) { return true }
    }
  }

  false
}

// The paving beneath a slab, in reading order.
pub fn piece(site: Site, slab: Slab) -> List<Square> {
  var squares = List<Square>()
  for y, row in site.rows {
    if y < slab.y or y >= slab.y + slab.height { continue }
    for x, ground in row {
      if ground is :paving and slab.x <= x < slab.x + slab.width { squares.push(Square { x, y }) }
    }
  }

  squares
}

fn are_side_by_side(a: Square, b: Square) -> Bool { (a.x - b.x).abs() + (a.y - b.y).abs() == 1 }

fn hangs_together(squares: [Square]) -> Bool {
  var reached: List<Square> = [squares.first() else return false]
  while reached.size < squares.size {
    next = squares.first_where(a => not reached.has(a) and reached.any(b => are_side_by_side(a, b)))
    reached.push(next else return false)
  }

  true
}

fn is_long_run(places: [Int], narrowest: Int) -> Bool {
  places.size >= narrowest and places[places.size - 1] - places[0] == places.size - 1
}

pub fn is_sound(squares: [Square], narrowest: Int) -> Bool {
  squares.all(a => is_long_run(squares.filter(b => b.y == a.y).map(b => b.x), narrowest))
    and squares.all(a => is_long_run(squares.filter(b => b.x == a.x).map(b => b.y), narrowest))
    and hangs_together(squares)
}

// It's none if the slab would break a rule other than the stock's.
pub fn with_slab(site: Site, grid: Grid, slab: Slab, index: Int) -> Grid? {
  var next = copy grid, overhangs = false
  for y in slab.y..slab.y + slab.height {
    for x in slab.x..slab.x + slab.width {
      if owner(grid, x, y) >= 0 { return none }
      if owner(grid, x, y) == bare { next[y][x] = index } else { overhangs = true }
    }
  }

  if overhangs {
    narrowest = try site.narrowest_cut
    if not is_sound(piece(site, slab), narrowest) { return none }
  }

  if has_fault(next, site.seam_limit) { none } else { next }
}

fn first_bare(grid: Grid) -> (Size, Size)? {
  y = try grid.find_where(row => row.has(bare))
  (try grid[y].find(bare), y)
}

// A whole slab has to start on the first bare square, but one that's cut could lie anywhere over
// it.
pub fn shifts(site: Site, slab: Slab) -> List<Slab> {
  count = if site.narrowest_cut is none { 1 } else { slab.width * slab.height }
  List.filled_by(count, i => Slab {
    ..slab,
    x: slab.x - i % slab.width,
    y: slab.y - i / slab.width,
  })
}

// Tries every slab, both ways round, on the first bare square.
fn can_be_finished(site: Site, grid: Grid, slabs: List<Slab>) -> Bool {
  (x, y) = first_bare(grid) else return true
  for size, count in site.stock {
    flat = Slab { x, y, width: size.long, height: size.short }
    turned = Slab { x, y, width: size.short, height: size.long }
    if slabs.count(slab => slab.size() == size) >= count { continue }
    turns = if flat == turned { 1 } else { 2 }
    for slab in [flat, turned][..turns].flat_map(each => shifts(site, each)) {
      next = with_slab(site, grid, slab, slabs.size) else continue
      if can_be_finished(site, next, slabs + [slab]) { return true }
    }
  }

  false
}

fn grid_with(site: Site, slabs: [Slab]) -> Grid {
  var grid = empty_grid(site)
  for index, laid in slabs {
    for square in piece(site, laid) { grid[square.y][square.x] = index }
  }

  grid
}

// Whether one more slab can be laid, whatever the stock. The ground that's still bare counts as
// another slab, since some slab has to go there.
pub fn can_add(site: Site, slabs: [Slab], slab: Slab) -> Bool {
  next = with_slab(site, grid_with(site, slabs), slab, slabs.size) else return false
  filled = next.map(row => row.map(index => if index == bare { slabs.size + 1 } else { index }))
  not has_fault(filled, site.seam_limit)
}

pub fn has_layout(site: Site) -> Bool {
  can_be_finished(site, grid_with(site, site.fixed), site.fixed)
}

// Whether this slab can be fixed as well as those that are.
pub fn can_fix(site: Site, slab: Slab) -> Bool {
  in_use = site.fixed.count(other => other.size() == slab.size())
  piece(site, slab).size == slab.width * slab.height
    and in_use < (site.stock.get(slab.size()) else 0)
    and with_slab(site, grid_with(site, site.fixed), slab, site.fixed.size) is not none
}

fn overlap(a: Int, a_length: Int, b: Int, b_length: Int) -> Int {
  min(a + a_length, b + b_length) - max(a, b)
}

fn share_a_joint(a: Slab, b: Slab) -> Bool {
  across = overlap(a.x, a.width, b.x, b.width)
  down = overlap(a.y, a.height, b.y, b.height)
  (across == 0 and down > 0) or (down == 0 and across > 0)
}

// The pairs of one size that share a joint, by comparing every slab with every other.
pub fn count_twins(slabs: [Slab]) -> Int {
  slabs.sum(a => slabs.count(b => a.size() == b.size() and share_a_joint(a, b))) / 2
}

// The same for slabs that may be cut, by comparing every square with every other.
pub fn count_cut_twins(site: Site, slabs: [Slab]) -> Int {
  pieces = slabs.map(slab => piece(site, slab))
  var count = 0
  for i, first in pieces {
    for j, second in pieces[..i] {
      if slabs[i].size() != slabs[j].size() { continue }
      count += Int(first.any(a => second.any(b => are_side_by_side(a, b))))
    }
  }

  count
}
