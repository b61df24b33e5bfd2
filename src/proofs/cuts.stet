// Lemmas about a piece. Nothing here runs.
part of cuts

proof fn rows_above_add_nothing(site: Site, slab: Slab, rows: Int) {
  claim if rows <= slab.y { rules.piece_in_rows(site, slab, rows) == 0 }

  if 0 < rows <= site.rows.size { rows_above_add_nothing(site, slab, rows - 1) }
}

// The rule for a piece goes row by row. This shows that such a piece can't fall apart: a part that
// isn't joined to the rest by any square's side is all of it, or none.
pub proof fn sound_piece_hangs_together(site: Site, slab: Slab, narrowest: Int, part: Set<Square>) {
  require rules.is_sound(site, slab, narrowest), is_loose(site, slab, part)
  claim every a: Square, b: Square {
    if lies_on(site, slab, a.x, a.y) and lies_on(site, slab, b.x, b.y) {
      part.has(a) == part.has(b)
    }
  } by {
    joined_downward(site, slab, narrowest, part, a, b)
    joined_downward(site, slab, narrowest, part, b, a)
  }
}

spec fn is_loose(site: Site, slab: Slab, part: Set<Square>) -> Bool {
  every a: Square, b: Square {
    if lies_on(site, slab, a.x, a.y) and lies_on(site, slab, b.x, b.y) and is_just_before(a, b) {
      part.has(a) == part.has(b)
    }
  }
}

spec fn is_just_before(a: Square, b: Square) -> Bool {
  (a.x + 1 == b.x and a.y == b.y) or (a.x == b.x and a.y + 1 == b.y)
}

proof fn joined_downward(
  site: Site,
  slab: Slab,
  narrowest: Int,
  part: Set<Square>,
  a: Square,
  b: Square,
) {
  require rules.is_sound(site, slab, narrowest), is_loose(site, slab, part)
  require lies_on(site, slab, a.x, a.y), lies_on(site, slab, b.x, b.y)
  claim if a.y <= b.y { part.has(a) == part.has(b) }
  decreases b.y

  if a.y == b.y { joined_in_row(site, slab, narrowest, part, a, b) }
  if a.y < b.y {
    prove rules.joins_row_above(site, slab, b.y)
    prove every x: Int {
      if lies_on(site, slab, x, b.y - 1) and lies_on(site, slab, x, b.y) {
        part.has(a) == part.has(b)
      }
    } by {
      joined_downward(site, slab, narrowest, part, a, Square { x, y: b.y - 1 })
      joined_in_row(site, slab, narrowest, part, Square { x, y: b.y }, b)
    }
  }
}

proof fn joined_in_row(
  site: Site,
  slab: Slab,
  narrowest: Int,
  part: Set<Square>,
  a: Square,
  b: Square,
) {
  require rules.is_sound_line(site, slab, :row, a.y, narrowest), is_loose(site, slab, part)
  require lies_along(site, slab, :row, a.y, a.x), lies_along(site, slab, :row, a.y, b.x), a.y == b.y
  claim part.has(a) == part.has(b)
  decreases max(a.x - b.x, b.x - a.x)

  if a.x != b.x {
    next = Square { x: if a.x < b.x { a.x + 1 } else { a.x - 1 }, y: a.y }
    joined_in_row(site, slab, narrowest, part, next, b)
  }
}
