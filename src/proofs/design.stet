// The rules for laying slabs don't depend on the stock. Nothing here runs.
part of design

proof fn laying_ignores_stock(site: Site, restocked: Site, slabs: [Slab]) {
  require identical(restocked, Site { ..site, stock: restocked.stock })
  require rules.is_well_laid(restocked, slabs), rules.covers_patio(restocked, slabs)
  claim rules.is_well_laid(site, slabs) and rules.covers_patio(site, slabs)

  prove every x: Int, y: Int {
    rules.is_paving(site, x, y) == rules.is_paving(restocked, x, y)
  }

  prove every slab: Slab, x: Int, y: Int {
    rules.lies_on(site, slab, x, y) == rules.lies_on(restocked, slab, x, y)
  }

  prove every i in 0..slabs.size { rules.is_whole_or_well_cut(site, slabs[i]) } by {
    piece_is_the_same(site, restocked, slabs[i])
  }
}

proof fn piece_is_the_same(site: Site, restocked: Site, slab: Slab) {
  require identical(restocked, Site { ..site, stock: restocked.stock })
  require rules.is_whole_or_well_cut(restocked, slab)
  claim rules.is_whole_or_well_cut(site, slab)

  prove every y: Int {
    if rules.joins_row_above(restocked, slab, y) { rules.joins_row_above(site, slab, y) }
  }

  prove every line: Line, index: Int, narrowest: Int {
    if rules.is_sound_line(restocked, slab, line, index, narrowest) {
      rules.is_sound_line(site, slab, line, index, narrowest)
    }
  }

  prove if rules.has_joined_rows(restocked, slab) { rules.has_joined_rows(site, slab) }
}
