// The rules of a good patio, stated on the slabs themselves, and the figures that the reasons for a
// failure speak of. They're only used in claims.
import ./site { Count, Line, Site, Slab, SlabSize, Stretch }

pub spec fn covers(slab: Slab, x: Int, y: Int) -> Bool {
  slab.x <= x < slab.x + slab.width and slab.y <= y < slab.y + slab.height
}

pub spec fn is_paving(site: Site, x: Int, y: Int) -> Bool {
  0 <= y < site.rows.size and 0 <= x < site.rows[y].size and site.rows[y][x] is :paving
}

pub spec fn is_covered(slabs: [Slab], x: Int, y: Int) -> Bool {
  any i in 0..slabs.size { covers(slabs[i], x, y) }
}

pub spec fn stays_on_paving(site: Site, slabs: [Slab]) -> Bool {
  every i in 0..slabs.size, x: Int, y: Int {
    if covers(slabs[i], x, y) { is_paving(site, x, y) }
  }
}

pub spec fn never_overlaps(slabs: [Slab]) -> Bool {
  every i in 0..slabs.size, j in 0..slabs.size, x: Int, y: Int {
    if covers(slabs[i], x, y) and covers(slabs[j], x, y) { i == j }
  }
}

// Whether four different slabs lie on the four squares around a point.
pub spec fn four_meet_at(slabs: [Slab], x: Int, y: Int) -> Bool {
  any a in 0..slabs.size, b in 0..slabs.size, c in 0..slabs.size, d in 0..slabs.size {
    covers(slabs[a], x - 1, y - 1)
      and covers(slabs[b], x, y - 1)
      and covers(slabs[c], x - 1, y)
      and covers(slabs[d], x, y)
      and not (a == b or a == c or a == d or b == c or b == d or c == d)
  }
}

pub spec fn four_never_meet(slabs: [Slab]) -> Bool {
  every x: Int, y: Int { not four_meet_at(slabs, x, y) }
}

// Whether two different slabs lie on these two squares.
pub spec fn is_joint(slabs: [Slab], x1: Int, y1: Int, x2: Int, y2: Int) -> Bool {
  any i in 0..slabs.size, j in 0..slabs.size {
    i != j and covers(slabs[i], x1, y1) and covers(slabs[j], x2, y2)
  }
}

// Whether a seam longer than the limit runs right from the top left of this square.
pub spec fn is_long_across(slabs: [Slab], limit: Int, x: Int, y: Int) -> Bool {
  every at in x..=x + limit { is_joint(slabs, at, y - 1, at, y) }
}

// Whether one runs down from there.
pub spec fn is_long_down(slabs: [Slab], limit: Int, x: Int, y: Int) -> Bool {
  every at in y..=y + limit { is_joint(slabs, x - 1, at, x, at) }
}

pub spec fn has_no_long_seam(slabs: [Slab], limit: Int) -> Bool {
  every x: Int, y: Int {
    not is_long_across(slabs, limit, x, y) and not is_long_down(slabs, limit, x, y)
  }
}

pub spec fn is_size(slab: Slab, size: SlabSize) -> Bool {
  (slab.width == size.long and slab.height == size.short)
    or (slab.width == size.short and slab.height == size.long)
}

pub spec fn laid_count(slabs: [Slab], size: SlabSize) -> Int {
  slabs.count(slab => is_size(slab, size))
}

pub spec fn is_in_stock(stock: Map<SlabSize, Count>, slabs: [Slab]) -> Bool {
  every size: SlabSize { laid_count(slabs, size) <= (stock.get(size) else 0) }
}

// The rules that hold wherever the slabs came from.
pub spec fn is_well_laid(site: Site, slabs: [Slab]) -> Bool {
  stays_on_paving(site, slabs)
    and never_overlaps(slabs)
    and four_never_meet(slabs)
    and has_no_long_seam(slabs, site.seam_limit)
}

// Every rule for a layout, whether or not it's finished.
pub spec fn is_allowed(site: Site, slabs: [Slab]) -> Bool {
  is_well_laid(site, slabs) and is_in_stock(site.stock, slabs)
}

pub spec fn covers_patio(site: Site, slabs: [Slab]) -> Bool {
  every x: Int, y: Int { is_paving(site, x, y) == is_covered(slabs, x, y) }
}

pub spec fn has_no_layout(site: Site) -> Bool {
  every slabs: List<Slab> { not (is_allowed(site, slabs) and covers_patio(site, slabs)) }
}

pub spec fn paving_area(site: Site) -> Int {
  site.rows.sum(row => row.count(ground => ground is :paving))
}

pub spec fn laid_area(slabs: [Slab]) -> Int { slabs.sum(slab => slab.width * slab.height) }

pub spec fn can_cover_at_most(site: Site, area: Int) -> Bool {
  every slabs: List<Slab> {
    if is_allowed(site, slabs) { laid_area(slabs) <= area }
  }
}

pub spec fn fits_in_grid(site: Site, width: Int, height: Int) -> Bool {
  height <= site.rows.size and any row in site.rows { width <= row.size }
}

// Slabs that don't fit count for nothing.
pub spec fn pallet_area(site: Site, size: SlabSize, count: Int) -> Int {
  if site.has_room_for(size) { count * (size.long * size.short) } else { 0 }
}

pub spec fn stock_area(site: Site) -> Int {
  site.stock.entry_list().sum(pallet => pallet_area(site, pallet.key, pallet.value))
}

pub spec fn divides_stock(divisor: Int, site: Site) -> Bool {
  divisor > 0 and every size, count in site.stock {
    if count > 0 and site.has_room_for(size) { size.long * size.short % divisor == 0 }
  }
}

pub spec fn divides_sides(divisor: Int, site: Site) -> Bool {
  divisor > 0 and every size, count in site.stock {
    if count > 0 and site.has_room_for(size) {
      size.long % divisor == 0 and size.short % divisor == 0
    }
  }
}

pub spec fn is_step(step: Int, site: Site) -> Bool {
  (any size, count in site.stock { count > 0 and site.has_room_for(size) })
    and divides_sides(step, site)
    and every other: Int {
      if divides_sides(other, site) { other <= step }
    }
}

pub spec fn is_paving_along(site: Site, line: Line, index: Int, at: Int) -> Bool {
  if line is :row { is_paving(site, at, index) } else { is_paving(site, index, at) }
}

// It's all paving, and there's none just beyond either end.
pub spec fn is_stretch(site: Site, stretch: Stretch) -> Bool {
  Stretch { line, index, start, length } = stretch
  length > 0
    and not is_paving_along(site, line, index, start - 1)
    and not is_paving_along(site, line, index, start + length)
    and every at in start..start + length { is_paving_along(site, line, index, at) }
}

pub spec fn is_out_of_step(site: Site, step: Int, stretch: Stretch) -> Bool {
  is_stretch(site, stretch) and step > 0 and stretch.length % step != 0
}

pub spec fn is_tried_before(a: Stretch, b: Stretch) -> Bool {
  if a.line != b.line { return a.line is :row }
  a.index < b.index or (a.index == b.index and a.start < b.start)
}

pub spec fn is_first_out_of_step(site: Site, step: Int, first: Stretch) -> Bool {
  is_out_of_step(site, step, first) and every other: Stretch {
    if is_tried_before(other, first) { not is_out_of_step(site, step, other) }
  }
}

pub spec fn is_all_in_step(site: Site) -> Bool {
  every step: Int, stretch: Stretch {
    not (is_step(step, site) and is_out_of_step(site, step, stretch))
  }
}
