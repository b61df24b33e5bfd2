// The search works in cells, which may be larger than the squares that the patio is drawn in. For
// whole slabs it takes the coarsest Grid that fits the outline exactly. With cuts, it also tries
// Grids that don't fit the outline, which lattice.stet chooses.
import ./site { Length, Site, SlabSize }

// A cell is `scale` squares each way, and the first one has its top left at `left` and `top`.
// On a lattice those may be negative, and a cell may be only partly paving.
pub data Grid { scale: Length, left: Int, top: Int }

// The coarsest grid that a site can be drawn on. If a patio is measured in inches, but its slabs
// and edges are all whole feet, the search works in feet. That loses no finished layout, since in
// reading order each slab has to start at the corner of a cell. A cut slab doesn't have to.
pub fn Grid.new(site: Site) -> Grid {
  as_drawn = Grid { scale: 1, left: 0, top: 0 }
  if site.may_cut() { return as_drawn }

  var scale = 0
  for size, _ in site.stock {
    if site.has_room_for(size) { scale = scale.gcd(size.long).gcd(size.short) }
  }

  if scale <= 1 { return as_drawn }

  // Every edge of the paving has to be a whole number of cells from its first square.
  first_y = site.rows.find_where(row => row.has(:paving)) else return as_drawn
  first_x = site.rows[first_y].find(:paving) else panic("this row has paving")
  for y, row in site.rows {
    for x, ground in row {
      if ground is not :paving { continue }
      if site.ground(x - 1, y) is not :paving { scale = scale.gcd(x - first_x) }
      if site.ground(x + 1, y) is not :paving { scale = scale.gcd(x + 1 - first_x) }
      if site.ground(x, y - 1) is not :paving { scale = scale.gcd(y - first_y) }
      if site.ground(x, y + 1) is not :paving { scale = scale.gcd(y + 1 - first_y) }
    }
  }

  // So does each fixed slab, whose size is already counted.
  for slab in site.fixed { scale = scale.gcd(slab.x - first_x).gcd(slab.y - first_y) }

  Grid { scale, left: first_x % scale, top: first_y % scale }
}

// It's none if the size is out of step with the cells.
pub fn Grid.in_cells(self, size: SlabSize) -> SlabSize? {
  if not size.is_in_step(@scale) { return none }
  SlabSize.of(size.long / @scale, size.short / @scale)
}
