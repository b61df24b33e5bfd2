// The rules of a good patio, stated on the slabs themselves, and the figures that the reasons for a
// failure speak of. They're only used in claims.
import ./site { Count, Line, Site, Slab, SlabSize, Stretch }

pub spec fn covers(slab: Slab, x: Int, y: Int) -> Bool {
  slab.x <= x < slab.x + slab.width and slab.y <= y < slab.y + slab.height
}

pub spec fn is_paving(site: Site, x: Int, y: Int) -> Bool {
  0 <= y < site.rows.size and 0 <= x < site.rows[y].size and site.rows[y][x] is :paving
}

// Whether this square is part of the slab's piece, which is all of the paving beneath it.
pub spec fn lies_on(site: Site, slab: Slab, x: Int, y: Int) -> Bool {
  covers(slab, x, y) and is_paving(site, x, y)
}

pub spec fn lies_along(site: Site, slab: Slab, line: Line, index: Int, at: Int) -> Bool {
  if line is :row { lies_on(site, slab, at, index) } else { lies_on(site, slab, index, at) }
}

pub spec fn is_whole(site: Site, slab: Slab) -> Bool {
  every x: Int, y: Int {
    if covers(slab, x, y) { is_paving(site, x, y) }
  }
}

pub spec fn has_piece(site: Site, slab: Slab) -> Bool {
  any x: Int, y: Int { lies_on(site, slab, x, y) }
}

// How many of the piece's squares are among the first `columns` of one row.
pub spec fn piece_in_row(site: Site, slab: Slab, y: Int, columns: Int) -> Int {
  if columns <= 0 { return 0 }
  piece_in_row(site, slab, y, columns - 1) + Int(lies_on(site, slab, columns - 1, y))
}

// The same, in all of the first `rows` rows.
pub spec fn piece_in_rows(site: Site, slab: Slab, rows: Int) -> Int {
  if rows <= 0 or rows > site.rows.size { return 0 }
  piece_in_rows(site, slab, rows - 1) + piece_in_row(site, slab, rows - 1, site.rows[rows - 1].size)
}

pub spec fn waste(site: Site, slab: Slab) -> Int {
  slab.width * slab.height - piece_in_rows(site, slab, site.rows.size)
}

// The box holds all of the piece, and the piece reaches each side of it.
pub spec fn is_tight_around(site: Site, slab: Slab, box: Slab) -> Bool {
  (every x: Int, y: Int {
    if lies_on(site, slab, x, y) { covers(box, x, y) }
  }) and reaches_sides(site, slab, box.x, box.y, box.x + box.width, box.y + box.height)
}

pub spec fn reaches_sides(
  site: Site,
  slab: Slab,
  left: Int,
  top: Int,
  right: Int,
  bottom: Int,
) -> Bool {
  (any x: Int { lies_on(site, slab, x, top) })
    and (any x: Int { lies_on(site, slab, x, bottom - 1) })
    and (any y: Int { lies_on(site, slab, left, y) })
    and (any y: Int { lies_on(site, slab, right - 1, y) })
}

pub spec fn is_cut_to_rectangle(site: Site, slab: Slab, box: Slab) -> Bool {
  not is_whole(site, slab) and is_tight_around(site, slab, box) and is_whole(site, box)
}

// Any squares that the piece has in this row or column are one stretch, and it's long enough.
pub spec fn is_sound_line(site: Site, slab: Slab, line: Line, index: Int, narrowest: Int) -> Bool {
  any start: Int, end: Int {
    (start == end or end - start >= narrowest) and every at: Int {
      lies_along(site, slab, line, index, at) == (start <= at < end)
    }
  }
}

pub spec fn has_sound_lines(site: Site, slab: Slab, line: Line, narrowest: Int) -> Bool {
  every index: Int { is_sound_line(site, slab, line, index, narrowest) }
}

pub spec fn joins_row_above(site: Site, slab: Slab, y: Int) -> Bool {
  any x: Int { lies_on(site, slab, x, y - 1) and lies_on(site, slab, x, y) }
}

// Between any two of the piece's squares, each row is joined to the one above by a square's side.
pub spec fn has_joined_rows(site: Site, slab: Slab) -> Bool {
  every x1: Int, y1: Int, x2: Int, y2: Int, y: Int {
    if lies_on(site, slab, x1, y1) and lies_on(site, slab, x2, y2) and y1 < y <= y2 {
      joins_row_above(site, slab, y)
    }
  }
}

pub spec fn is_sound(site: Site, slab: Slab, narrowest: Int) -> Bool {
  has_piece(site, slab)
    and has_sound_lines(site, slab, :row, narrowest)
    and has_sound_lines(site, slab, :column, narrowest)
    and has_joined_rows(site, slab)
}

pub spec fn is_whole_or_well_cut(site: Site, slab: Slab) -> Bool {
  is_whole(site, slab)
    or (site.narrowest_cut is some(narrowest) and is_sound(site, slab, narrowest))
}

// Whether the other slab could be laid in this one's stead, to pave just the same squares.
pub spec fn would_make_piece(site: Site, other: Slab, slab: Slab) -> Bool {
  have_same_piece(site, other, slab) and is_whole_or_well_cut(site, other)
}

pub spec fn have_same_piece(site: Site, a: Slab, b: Slab) -> Bool {
  every x: Int, y: Int { lies_on(site, a, x, y) == lies_on(site, b, x, y) }
}

pub spec fn has_good_pieces(site: Site, slabs: [Slab]) -> Bool {
  every i in 0..slabs.size { is_whole_or_well_cut(site, slabs[i]) }
}

pub spec fn is_covered(site: Site, slabs: [Slab], x: Int, y: Int) -> Bool {
  any i in 0..slabs.size { lies_on(site, slabs[i], x, y) }
}

pub spec fn never_overlaps(site: Site, slabs: [Slab]) -> Bool {
  every i in 0..slabs.size, j in 0..slabs.size, x: Int, y: Int {
    if lies_on(site, slabs[i], x, y) and lies_on(site, slabs[j], x, y) { i == j }
  }
}

// Whether four different slabs lie on the four squares around a point.
pub spec fn four_meet_at(site: Site, slabs: [Slab], x: Int, y: Int) -> Bool {
  any a in 0..slabs.size, b in 0..slabs.size, c in 0..slabs.size, d in 0..slabs.size {
    lies_on(site, slabs[a], x - 1, y - 1)
      and lies_on(site, slabs[b], x, y - 1)
      and lies_on(site, slabs[c], x - 1, y)
      and lies_on(site, slabs[d], x, y)
      and not (a == b or a == c or a == d or b == c or b == d or c == d)
  }
}

pub spec fn four_never_meet(site: Site, slabs: [Slab]) -> Bool {
  every x: Int, y: Int { not four_meet_at(site, slabs, x, y) }
}

// Whether two different slabs lie on these two squares.
pub spec fn is_joint(site: Site, slabs: [Slab], x1: Int, y1: Int, x2: Int, y2: Int) -> Bool {
  any i in 0..slabs.size, j in 0..slabs.size {
    i != j and lies_on(site, slabs[i], x1, y1) and lies_on(site, slabs[j], x2, y2)
  }
}

// Whether a seam longer than the limit runs right from the top left of this square.
pub spec fn is_long_across(site: Site, slabs: [Slab], limit: Int, x: Int, y: Int) -> Bool {
  every at in x..=x + limit { is_joint(site, slabs, at, y - 1, at, y) }
}

// Whether one runs down from there.
pub spec fn is_long_down(site: Site, slabs: [Slab], limit: Int, x: Int, y: Int) -> Bool {
  every at in y..=y + limit { is_joint(site, slabs, x - 1, at, x, at) }
}

pub spec fn has_no_long_seam(site: Site, slabs: [Slab], limit: Int) -> Bool {
  every x: Int, y: Int {
    not is_long_across(site, slabs, limit, x, y) and not is_long_down(site, slabs, limit, x, y)
  }
}

pub spec fn is_size(slab: Slab, size: SlabSize) -> Bool {
  (slab.width == size.long and slab.height == size.short)
    or (slab.width == size.short and slab.height == size.long)
}

pub spec fn laid_count(slabs: [Slab], size: SlabSize) -> Int {
  slabs.count(slab => is_size(slab, size))
}

pub spec fn is_in_stock(stock: Map<SlabSize, Count>, slabs: [Slab]) -> Bool {
  every size: SlabSize { laid_count(slabs, size) <= (stock.get(size) else 0) }
}

// The rules that hold wherever the slabs came from.
pub spec fn is_well_laid(site: Site, slabs: [Slab]) -> Bool {
  has_good_pieces(site, slabs)
    and never_overlaps(site, slabs)
    and four_never_meet(site, slabs)
    and has_no_long_seam(site, slabs, site.seam_limit)
}

// Every rule for a layout, whether or not it's finished, apart from keeping the fixed slabs.
pub spec fn is_allowed(site: Site, slabs: [Slab]) -> Bool {
  is_well_laid(site, slabs) and is_in_stock(site.stock, slabs)
}

pub spec fn are_whole(site: Site, slabs: [Slab]) -> Bool {
  every slab in slabs { is_whole(site, slab) }
}

pub spec fn are_fixable(site: Site, slabs: [Slab]) -> Bool {
  are_whole(site, slabs) and is_allowed(site, slabs)
}

pub spec fn keeps_fixed(site: Site, slabs: [Slab]) -> Bool {
  are_whole(site, site.fixed) and every slab in site.fixed { slabs.has(slab) }
}

pub spec fn covers_patio(site: Site, slabs: [Slab]) -> Bool {
  every x: Int, y: Int { is_paving(site, x, y) == is_covered(site, slabs, x, y) }
}

pub spec fn has_no_layout(site: Site) -> Bool {
  every slabs: List<Slab> { not (is_allowed(site, slabs) and covers_patio(site, slabs)) }
}

pub spec fn paving_area(site: Site) -> Int {
  site.rows.sum(row => row.count(ground => ground is :paving))
}

pub spec fn laid_area(slabs: [Slab]) -> Int { slabs.sum(slab => slab.width * slab.height) }

pub spec fn can_cover_at_most(site: Site, area: Int) -> Bool {
  every slabs: List<Slab> {
    if is_allowed(site, slabs) { laid_area(slabs) <= area }
  }
}

pub spec fn fits_in_grid(site: Site, width: Int, height: Int) -> Bool {
  height <= site.rows.size and any row in site.rows { width <= row.size }
}

// Slabs that don't fit count for nothing, unless they may be cut.
pub spec fn pallet_area(site: Site, size: SlabSize, count: Int) -> Int {
  if site.narrowest_cut is not none or site.has_room_for(size) {
    count * (size.long * size.short)
  } else {
    0
  }
}

pub spec fn stock_area(site: Site) -> Int {
  site.stock.entry_list().sum(pallet => pallet_area(site, pallet.key, pallet.value))
}

pub spec fn divides_stock(divisor: Int, site: Site) -> Bool {
  divisor > 0 and every size, count in site.stock {
    if count > 0 and site.has_room_for(size) { size.long * size.short % divisor == 0 }
  }
}

pub spec fn divides_sides(divisor: Int, site: Site) -> Bool {
  divisor > 0 and every size, count in site.stock {
    if count > 0 and site.has_room_for(size) {
      size.long % divisor == 0 and size.short % divisor == 0
    }
  }
}

pub spec fn is_step(step: Int, site: Site) -> Bool {
  (any size, count in site.stock { count > 0 and site.has_room_for(size) })
    and divides_sides(step, site)
    and every other: Int {
      if divides_sides(other, site) { other <= step }
    }
}

pub spec fn is_paving_along(site: Site, line: Line, index: Int, at: Int) -> Bool {
  if line is :row { is_paving(site, at, index) } else { is_paving(site, index, at) }
}

// It's all paving, and there's none just beyond either end.
pub spec fn is_stretch(site: Site, stretch: Stretch) -> Bool {
  Stretch { line, index, start, length } = stretch
  length > 0
    and not is_paving_along(site, line, index, start - 1)
    and not is_paving_along(site, line, index, start + length)
    and every at in start..start + length { is_paving_along(site, line, index, at) }
}

pub spec fn is_out_of_step(site: Site, step: Int, stretch: Stretch) -> Bool {
  is_stretch(site, stretch) and step > 0 and stretch.length % step != 0
}

pub spec fn is_tried_before(a: Stretch, b: Stretch) -> Bool {
  if a.line != b.line { return a.line is :row }
  a.index < b.index or (a.index == b.index and a.start < b.start)
}

pub spec fn is_first_out_of_step(site: Site, step: Int, first: Stretch) -> Bool {
  is_out_of_step(site, step, first) and every other: Stretch {
    if is_tried_before(other, first) { not is_out_of_step(site, step, other) }
  }
}

pub spec fn is_all_in_step(site: Site) -> Bool {
  every step: Int, stretch: Stretch {
    not (is_step(step, site) and is_out_of_step(site, step, stretch))
  }
}
