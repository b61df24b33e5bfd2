// Lemmas that tie the areas and sides of some slabs to the squares they cover and the stock they
// came from. Nothing here runs.
import ./rules { covers, is_allowed, laid_area, laid_count, paving_area, stock_area }
import ./site { Site, Slab, SlabSize, Stretch }

pub proof fn stock_limits_layouts(site: Site) {
  claim rules.can_cover_at_most(site, stock_area(site))
  claim if stock_area(site) < paving_area(site) { rules.has_no_layout(site) }

  prove every slabs: List<Slab> {
    if is_allowed(site, slabs) { laid_area(slabs) <= stock_area(site) }
  } by {
    laid_area_is_in_stock(site, slabs)
  }

  finished_layouts_have_the_patios_area(site)
}

pub proof fn divisor_rules_out_layouts(site: Site, divisor: Int) {
  require not site.may_cut()
  require divisor > 0, rules.divides_stock(divisor, site), paving_area(site) % divisor != 0
  claim rules.has_no_layout(site)

  prove every slabs: List<Slab> {
    if is_allowed(site, slabs) { laid_area(slabs) % divisor == 0 }
  } by {
    slabs_come_from_stock(site, slabs)
    divides_laid_area(slabs, divisor)
  }

  finished_layouts_have_the_patios_area(site)
}

pub proof fn stretch_rules_out_layouts(site: Site, step: Int, stretch: Stretch) {
  require not site.may_cut()
  require rules.divides_sides(step, site), rules.is_out_of_step(site, step, stretch)
  claim rules.has_no_layout(site)

  prove every slabs: List<Slab> {
    if is_allowed(site, slabs) and rules.covers_patio(site, slabs) { stretch.length % step == 0 }
  } by {
    slabs_come_from_stock(site, slabs)
    divides_rest_of_stretch(site, slabs, step, stretch, stretch.length)
  }
}

spec fn are_whole(site: Site, slabs: [Slab]) -> Bool {
  every i in 0..slabs.size { rules.is_whole(site, slabs[i]) }
}

spec fn is_usable(site: Site, size: SlabSize) -> Bool { site.may_cut() or site.has_room_for(size) }

spec fn covers_along(slab: Slab, stretch: Stretch, at: Int) -> Bool {
  if stretch.line is :row {
    covers(slab, at, stretch.index)
  } else {
    covers(slab, stretch.index, at)
  }
}

// If no slab reaches into the last `rest` squares of a stretch from before them, whole slabs fill
// them.
proof fn divides_rest_of_stretch(
  site: Site,
  slabs: [Slab],
  step: Int,
  stretch: Stretch,
  rest: Int,
) {
  require rules.never_overlaps(site, slabs), rules.covers_patio(site, slabs)
  require are_whole(site, slabs)
  require step > 0, every slab in slabs { slab.width % step == 0 and slab.height % step == 0 }
  require rules.is_stretch(site, stretch), 0 <= rest <= stretch.length
  require is_between_slabs(slabs, stretch, stretch.start + stretch.length - rest)
  claim rest % step == 0
  decreases rest

  if rest > 0 {
    at = stretch.start + stretch.length - rest
    prove rules.is_paving_along(site, stretch.line, stretch.index, at)
    if slabs.find_where(slab => covers_along(slab, stretch, at)) is some(i) {
      side = if stretch.line is :row { slabs[i].width } else { slabs[i].height }
      prove not covers_along(slabs[i], stretch, at - 1)     // The slab starts here,
      prove not covers_along(slabs[i], stretch, at + rest)  // and ends inside the stretch.
      divides_rest_of_stretch(site, slabs, step, stretch, rest - side)
    }
  }
}

spec fn is_between_slabs(slabs: [Slab], stretch: Stretch, at: Int) -> Bool {
  every slab in slabs {
    not (covers_along(slab, stretch, at - 1) and covers_along(slab, stretch, at))
  }
}

proof fn slabs_come_from_stock(site: Site, slabs: [Slab]) {
  require is_allowed(site, slabs)
  claim every slab in slabs {
    (site.stock.get(slab.size()) else 0) > 0 and is_usable(site, slab.size())
  } by {
    prove site.may_cut() or rules.is_paving(site, slab.x, slab.y)
    prove site.may_cut() or rules.is_paving(site, slab.x + slab.width - 1, slab.y + slab.height - 1)
  }
}

proof fn divides_laid_area(slabs: [Slab], divisor: Int) {
  require divisor > 0, every slab in slabs { slab.width * slab.height % divisor == 0 }
  claim laid_area(slabs) % divisor == 0

  if slabs.size > 0 { divides_laid_area(slabs[..slabs.size - 1], divisor) }
}

// The area that a slab takes from one pallet.
spec fn taken(site: Site, slab: Slab, size: SlabSize) -> Int {
  claim result >= 0

  if rules.is_size(slab, size) and is_usable(site, size) { size.long * size.short } else { 0 }
}

// Adds up what each slab takes from each pallet, first by slabs and then by pallets.
proof fn laid_area_is_in_stock(site: Site, slabs: [Slab]) {
  require is_allowed(site, slabs)
  claim laid_area(slabs) <= stock_area(site)

  slabs_come_from_stock(site, slabs)
  pallets = site.stock.entry_list()
  prove every slab in slabs {
    slab.width * slab.height <= pallets.sum(pallet => taken(site, slab, pallet.key))
  }

  sum_by_rows_or_columns(
    slabs,
    pallets,
    (slab, pallet) => taken(site, slab, pallet.key),
    slab => pallets.sum(pallet => taken(site, slab, pallet.key)),
    pallet => slabs.sum(slab => taken(site, slab, pallet.key)),
  )
  prove every pallet in pallets {
    slabs.sum(slab => taken(site, slab, pallet.key))
      <= rules.pallet_area(site, pallet.key, pallet.value)
  } by {
    taken_from_pallet(site, slabs, pallet.key)
    prove laid_count(slabs, pallet.key) <= pallet.value
  }
}

proof fn taken_from_pallet(site: Site, slabs: [Slab], size: SlabSize) {
  claim slabs.sum(slab => taken(site, slab, size))
    == rules.pallet_area(site, size, laid_count(slabs, size))

  if slabs.size > 0 { taken_from_pallet(site, slabs[..slabs.size - 1], size) }
}

// A whole slab adds its own area to the covered squares, since it lies on the grid and overlaps no
// other, and a cut one adds no more. The lemmas below count those squares a row at a time.
proof fn finished_layouts_have_the_patios_area(site: Site) {
  claim every slabs: List<Slab> {
    if is_allowed(site, slabs) and rules.covers_patio(site, slabs) {
      comes_from(site, slabs, paving_area(site), laid_area(slabs))
    }
  } by {
    covered_is_laid_area(site, slabs, slabs.size)
    finished_rows_are_covered(site, slabs, site.rows.size)
  }
}

// No more ground is paved than there's stone for, and if nothing is cut, no less.
spec fn comes_from(site: Site, slabs: [Slab], paved: Int, stone: Int) -> Bool {
  if are_whole(site, slabs) { paved == stone } else { paved <= stone }
}

// The squares under the first `laid` slabs, among the first `columns` of one row.
spec fn covered_in_row(site: Site, slabs: [Slab], laid: Int, y: Int, columns: Int) -> Int {
  if columns <= 0 { return 0 }
  covered_in_row(site, slabs, laid, y, columns - 1)
    + Int(is_under(site, slabs, laid, columns - 1, y))
}

spec fn is_under(site: Site, slabs: [Slab], laid: Int, x: Int, y: Int) -> Bool {
  any i in 0..slabs.size { i < laid and rules.lies_on(site, slabs[i], x, y) }
}

// The same, in all of the first `rows` rows.
spec fn covered(site: Site, slabs: [Slab], laid: Int, rows: Int) -> Int {
  if rows <= 0 or rows > site.rows.size { return 0 }
  covered(site, slabs, laid, rows - 1)
    + covered_in_row(site, slabs, laid, rows - 1, site.rows[rows - 1].size)
}

// How much of a slab's side is between 0 and `end`.
spec fn part_before(start: Int, length: Int, end: Int) -> Int {
  max(0, min(end, start + length) - max(start, 0))
}

proof fn slab_adds_to_row(site: Site, slabs: [Slab], i: Size, y: Size, columns: Size) {
  require i < slabs.size, rules.never_overlaps(site, slabs)
  claim comes_from(
    site,
    slabs,
    covered_in_row(site, slabs, i + 1, y, columns) - covered_in_row(site, slabs, i, y, columns),
    if covers(slabs[i], slabs[i].x, y) {
      part_before(slabs[i].x, slabs[i].width, columns)
    } else {
      0
    },
  )

  if columns > 0 { slab_adds_to_row(site, slabs, i, y, columns - 1) }
}

proof fn slab_adds_to_rows(site: Site, slabs: [Slab], i: Size, rows: Size) {
  require i < slabs.size, rows <= site.rows.size, rules.never_overlaps(site, slabs)
  claim comes_from(
    site,
    slabs,
    covered(site, slabs, i + 1, rows) - covered(site, slabs, i, rows),
    slabs[i].width * part_before(slabs[i].y, slabs[i].height, rows),
  )

  if rows > 0 {
    (slab, y) = (slabs[i], rows - 1)
    slab_adds_to_rows(site, slabs, i, y)
    slab_adds_to_row(site, slabs, i, y, site.rows[y].size)
    if covers(slab, slab.x, y) { prove covers(slab, slab.x + slab.width - 1, y) }
  }
}

proof fn no_slabs_cover_nothing(site: Site, slabs: [Slab], rows: Size) {
  require rows <= site.rows.size
  claim covered(site, slabs, 0, rows) == 0

  if rows > 0 { no_slabs_cover_nothing(site, slabs, rows - 1) }
}

proof fn covered_is_laid_area(site: Site, slabs: [Slab], laid: Size) {
  require laid <= slabs.size, rules.never_overlaps(site, slabs)
  claim comes_from(
    site,
    slabs,
    covered(site, slabs, laid, site.rows.size),
    laid_area(slabs[..laid]),
  )

  if laid == 0 {
    no_slabs_cover_nothing(site, slabs, site.rows.size)
  } else {
    slab = slabs[laid - 1]
    covered_is_laid_area(site, slabs, laid - 1)
    slab_adds_to_rows(site, slabs, laid - 1, site.rows.size)
    prove covers(slab, slab.x, slab.y) and covers(slab, slab.x, slab.y + slab.height - 1)
  }
}

proof fn finished_row_is_covered(site: Site, slabs: [Slab], y: Size, columns: Size) {
  require y < site.rows.size, columns <= site.rows[y].size, rules.covers_patio(site, slabs)
  claim covered_in_row(site, slabs, slabs.size, y, columns)
    == site.rows[y][..columns].count(ground => ground is :paving)

  if columns > 0 { finished_row_is_covered(site, slabs, y, columns - 1) }
}

proof fn finished_rows_are_covered(site: Site, slabs: [Slab], rows: Size) {
  require rows <= site.rows.size, rules.covers_patio(site, slabs)
  claim covered(site, slabs, slabs.size, rows)
    == site.rows[..rows].sum(row => row.count(ground => ground is :paving))

  if rows > 0 {
    finished_rows_are_covered(site, slabs, rows - 1)
    finished_row_is_covered(site, slabs, rows - 1, site.rows[rows - 1].size)
  }
}
