// What the fixed slabs leave for the search to do, and how they tie down its lattice.
import ./site { Length, Site, Slab }

// The ground and the stock that are left. This forgets the joints along the fixed slabs, so it can
// rule layouts out, but one that suits it may not suit the site.
pub fn remainder(site: Site) -> Site {
  var rest = Site { ..site, fixed: [] }
  for slab in site.fixed {
    rest.stock[slab.size()] -= 1
    for y in slab.y..slab.y + slab.height {
      for x in slab.x..slab.x + slab.width { rest.rows[y][x] = :outside }
    }
  }

  rest
}

// Nothing is cut to fit around a fixed slab, so a lattice's cell mustn't hold part of one along
// with other paving. None does at this scale, if cells start at the column `x` and the row `y`.
// Either is none if any will do.
pub data Anchor { scale: Length, x: Int? = none, y: Int? = none }

// Its scale is the preferred one, or a divisor if the fixed slabs are out of step with that.
pub fn Anchor.new(site: Site, preferred: Length) -> Anchor {
  var anchor = Anchor { scale: preferred }
  for slab in site.fixed { anchor.tie_to(site, slab) }
  anchor
}

// A side is free if there's no paving within a cell of it, as where a doorstep meets the house.
fn Anchor.tie_to(edit self, site: Site, slab: Slab) {
  reach = @scale - 1
  var left = slab.x, right = slab.x + slab.width
  (top, bottom) = (slab.y, slab.y + slab.height)
  if has_paving(site, left - reach, top, left, bottom) { @tie_column(left) } else { left -= reach }
  if has_paving(site, right, top, right + reach, bottom) {
    @tie_column(right)
  } else {
    right += reach
  }

  // A free side widens the look above and below, since a cell could reach around the corner.
  if has_paving(site, left, top - reach, right, top) { @tie_row(top) }
  if has_paving(site, left, bottom, right, bottom + reach) { @tie_row(bottom) }
}

fn Anchor.tie_column(edit self, x: Int) {
  if @x is some(first) { @scale = @scale.gcd(x - first) } else { @x = x }
}

fn Anchor.tie_row(edit self, y: Int) {
  if @y is some(first) { @scale = @scale.gcd(y - first) } else { @y = y }
}

fn has_paving(site: Site, left: Int, top: Int, right: Int, bottom: Int) -> Bool {
  for y in max(top, 0)..min(bottom, site.height()) {
    for x in max(left, 0)..min(right, site.rows[y].size) {
      if site.rows[y][x] is :paving { return true }
    }
  }

  false
}
