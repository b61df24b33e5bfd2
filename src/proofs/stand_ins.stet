// Lemmas about slabs that leave the same piece. Nothing here runs.
part of stand_ins

// This is why only the box has to be looked at, and not the piece's shape.
proof fn same_piece_is_just_the_box(site: Site, slab: Slab, box: Slab) {
  require rules.is_tight_around(site, slab, box)
  claim every other: Slab {
    rules.have_same_piece(site, other, slab) == takes_just(site, other, box)
  }
}

// If a slab over the box isn't whole, no other of its shape is, and all leave as sound a piece.
proof fn rivals_are_alike(site: Site, found: Slab, box: Slab) {
  require takes_just(site, found, box), not rules.is_whole(site, found)
  claim every other: Slab {
    if other.width == found.width
        and other.height == found.height
        and takes_just(site, other, box)
        and rules.is_whole_or_well_cut(site, other) {
      rules.is_whole_or_well_cut(site, found)
    }
  } by {
    rival_is_alike(site, found, other, box)
  }
}

proof fn rival_is_alike(site: Site, found: Slab, other: Slab, box: Slab) {
  require takes_just(site, found, box), takes_just(site, other, box)
  require other.width == found.width and other.height == found.height
  require rules.is_whole_or_well_cut(site, other)
  claim rules.is_whole_or_well_cut(site, found)

  if rules.is_whole(site, other) {
    prove lies_on(site, other, other.x, other.y)
    prove lies_on(site, other, other.x + other.width - 1, other.y + other.height - 1)
  } else {
    prove every x: Int, y: Int { lies_on(site, other, x, y) == lies_on(site, found, x, y) }
    prove every y: Int {
      if rules.joins_row_above(site, other, y) { rules.joins_row_above(site, found, y) }
    }

    prove every line: Line, index: Int, narrowest: Int {
      if rules.is_sound_line(site, other, line, index, narrowest) {
        rules.is_sound_line(site, found, line, index, narrowest)
      }
    }

    prove if rules.has_joined_rows(site, other) { rules.has_joined_rows(site, found) }
  }
}
