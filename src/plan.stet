// The check that stands between the search and the homeowner. A Plan can only be made here, from
// slabs that keep every rule, so the search is free to be clever. The two share only cuts.stet,
// which is proved.
import ./cuts
import ./rules
import ./site { Count, Length, Site, Slab, SlabSize, Square }

pub type Violation =
  | off_paving
  | bad_cut
  | overlap
  | over_stock
  | four_corners
  | long_seam
  | fixed_slab_moved

pub type Plan {
  pub readonly site: Site,
  pub readonly slabs: List<Slab>,
  pub readonly spares: Map<SlabSize, Count>,
  pub readonly bare: Set<Square>,  // It's empty if the plan is complete.
}
  claim rules.has_good_pieces(@site, @slabs) and rules.never_overlaps(@site, @slabs)
  claim every square: Square {
    @bare.has(square)
      == (rules.is_paving(@site, square.x, square.y)
        and not rules.is_covered(@site, @slabs, square.x, square.y))
  }
  claim every size: SlabSize {
    rules.laid_count(@slabs, size) + (@spares.get(size) else 0) == (@site.stock.get(size) else 0)
  }
  claim every size: SlabSize { @spares.has(size) == @site.stock.has(size) }
  claim rules.four_never_meet(@site, @slabs)
  claim rules.has_no_long_seam(@site, @slabs, @site.seam_limit)
  claim rules.keeps_fixed(@site, @slabs)

// Fails with the first rule that the slabs break. They needn't cover the whole patio.
pub fn check(site: Site, slabs: [Slab]) -> Plan {
  claim succeeds == (rules.is_allowed(site, slabs) and rules.keeps_fixed(site, slabs))
  claim if succeeds { identical(result.site, site) and result.slabs == slabs }

  check_whole(site, site.fixed)
  check_unmoved(site.fixed, slabs)
  (owners, spares) = check_rules(site, slabs)
  Plan { site, slabs: copy slabs, spares, bare: find_bare(site, owners) }
}

// Fails with the first rule that stops these slabs from being fixed together.
pub fn check_fixable(site: Site, slabs: [Slab]) {
  claim succeeds == rules.are_fixable(site, slabs)

  check_whole(site, slabs)
  _ = check_rules(site, slabs)
}

fn check_rules(site: Site, slabs: [Slab]) -> (Owners, Map<SlabSize, Count>) {
  for slab in slabs { check_piece(site, slab) }
  owners = find_owners(site, slabs)
  spares = count_spares(site.stock, slabs)
  if has_cross(owners, site, slabs) { fail Violation.four_corners }
  if has_long_seam(owners, site, slabs, site.seam_limit) { fail Violation.long_seam }
  (owners, spares)
}

pub fn Plan.is_complete(self) -> Bool {
  claim result == rules.covers_patio(@site, @slabs)

  @bare.is_empty()
}

fn check_whole(site: Site, slabs: [Slab]) {
  claim succeeds == rules.are_whole(site, slabs)

  for slab in slabs {
    if not cuts.is_whole(site, slab) { fail Violation.off_paving }
  }
}

fn check_unmoved(fixed: [Slab], slabs: [Slab]) {
  claim succeeds == every slab in fixed { slabs.has(slab) }

  laid = Set.of(slabs)
  if not fixed.all(slab => laid.has(slab)) { fail Violation.fixed_slab_moved }
}

fn check_piece(site: Site, slab: Slab) {
  claim succeeds == rules.is_whole_or_well_cut(site, slab)

  if cuts.is_whole(site, slab) { return }
  narrowest = site.narrowest_cut else fail Violation.off_paving
  if not cuts.is_sound(site, slab, narrowest) { fail Violation.bad_cut }
}

// The index of the slab on each covered square.
type Owners = Map<Square, Size>

spec fn describes(owners: Owners, site: Site, slabs: [Slab]) -> Bool {
  (every square, i in owners {
    i < slabs.size and rules.lies_on(site, slabs[i], square.x, square.y)
  })
    and every i in 0..slabs.size, x: Int, y: Int {
      if rules.lies_on(site, slabs[i], x, y) { owners.get(Square { x, y }) == i }
    }
}

fn find_owners(site: Site, slabs: [Slab]) -> Owners {
  claim if succeeds { describes(result, site, slabs) }
  claim if rules.never_overlaps(site, slabs) { succeeds }

  var owners: Owners = Map()
  for i, slab in slabs { mark_slab(edit owners, site, slab, i) }

  owners
}

fn mark_slab(edit owners: Owners, site: Site, slab: Slab, index: Size) {
  claim if succeeds {
    is_marked_up_to(owners, old owners, site, slab, index, slab.x, slab.y + slab.height)
  }

  claim if fails {
    any square: Square {
      rules.lies_on(site, slab, square.x, square.y) and not is_bare(site, old owners, square)
    }
  }

  for y in max(slab.y, 0)..min(slab.y + slab.height, site.height()) {
    for x in max(slab.x, 0)..min(slab.x + slab.width, site.rows[y].size) {
      invariant is_marked_up_to(owners, old owners, site, slab, index, x, y)

      if site.rows[y][x] is not :paving { continue }
      if owners.has(Square { x, y }) { fail Violation.overlap }
      owners[Square { x, y }] = index
    }
  }
}

// The piece's squares that come before x and y were free and are now its own, and no other
// square has changed.
spec fn is_marked_up_to(
  owners: Owners,
  before: Owners,
  site: Site,
  slab: Slab,
  index: Size,
  x: Int,
  y: Int,
) -> Bool {
  every square: Square {
    if rules.lies_on(site, slab, square.x, square.y) and comes_before(square, x, y) {
      owners.get(square) == index and not before.has(square)
    } else {
      owners.get(square) == before.get(square)
    }
  }
}

spec fn comes_before(square: Square, x: Int, y: Int) -> Bool {
  square.y < y or (square.y == y and square.x < x)
}

fn count_spares(stock: Map<SlabSize, Count>, slabs: [Slab]) -> Map<SlabSize, Count> {
  claim if succeeds {
    every size: SlabSize {
      rules.laid_count(slabs, size) + (result.get(size) else 0) == (stock.get(size) else 0)
    }
  }

  claim if succeeds { result.keys() == stock.keys() }
  claim if rules.is_in_stock(stock, slabs) { succeeds }

  var spares = stock
  for slab in slabs {
    edit left = spares.get(slab.size()) else fail Violation.over_stock
    if left == 0 { fail Violation.over_stock }
    left -= 1
  }

  spares
}

spec fn is_bare(site: Site, owners: Owners, square: Square) -> Bool {
  rules.is_paving(site, square.x, square.y) and not owners.has(square)
}

fn find_bare(site: Site, owners: Owners) -> Set<Square> {
  claim every square: Square { result.has(square) == is_bare(site, owners, square) }

  var bare = Set<Square>()
  for y, row in site.rows {
    for x, ground in row {
      invariant every square: Square {
        bare.has(square) == (is_bare(site, owners, square) and comes_before(square, x, y))
      }

      if ground is :paving and not owners.has(Square { x, y }) { _ = bare.add(Square { x, y }) }
    }
  }

  bare
}

fn is_joint(owners: Owners, x1: Int, y1: Int, x2: Int, y2: Int) -> Bool {
  first = owners.get(Square { x: x1, y: y1 }) else return false
  second = owners.get(Square { x: x2, y: y2 }) else return false
  first != second
}

// Whether four joints meet at the top left of this square.
fn is_cross(owners: Owners, x: Int, y: Int) -> Bool {
  is_joint(owners, x - 1, y - 1, x, y - 1)
    and is_joint(owners, x - 1, y, x, y)
    and is_joint(owners, x - 1, y - 1, x - 1, y)
    and is_joint(owners, x, y - 1, x, y)
}

// Here and below, the slabs are passed on only so that the claims can speak of them.
fn has_cross(owners: Owners, site: Site, slabs: [Slab]) -> Bool {
  proved require describes(owners, site, slabs)
  claim result == not rules.four_never_meet(site, slabs)

  for square, _ in owners {
    if is_cross(owners, square.x, square.y) {
      proof cross_has_four_slabs(owners, site, slabs, square.x, square.y)
      return true
    }
  }

  false
}

// A slab on two diagonal squares would cover the other two as well, so all four differ.
proof fn cross_has_four_slabs(owners: Owners, site: Site, slabs: [Slab], x: Int, y: Int) {
  require describes(owners, site, slabs), owners.has(Square { x, y }), is_cross(owners, x, y)
  claim not rules.four_never_meet(site, slabs)

  prove rules.four_meet_at(site, slabs, x, y)  // This is the corner that breaks the rule.
}

fn has_long_seam(owners: Owners, site: Site, slabs: [Slab], limit: Length) -> Bool {
  proved require describes(owners, site, slabs)
  claim result == not rules.has_no_long_seam(site, slabs, limit)

  for square, _ in owners {
    if is_long_across(owners, site, slabs, limit, square.x, square.y) { return true }
    if is_long_down(owners, site, slabs, limit, square.x, square.y) { return true }
  }

  false
}

fn is_long_across(
  owners: Owners,
  site: Site,
  slabs: [Slab],
  limit: Length,
  x: Int,
  y: Int,
) -> Bool {
  proved require describes(owners, site, slabs)
  claim result == rules.is_long_across(site, slabs, limit, x, y)

  for at in x..=x + limit {
    if not is_joint(owners, at, y - 1, at, y) { return false }
  }

  true
}

fn is_long_down(owners: Owners, site: Site, slabs: [Slab], limit: Length, x: Int, y: Int) -> Bool {
  proved require describes(owners, site, slabs)
  claim result == rules.is_long_down(site, slabs, limit, x, y)

  for at in y..=y + limit {
    if not is_joint(owners, x - 1, at, x, at) { return false }
  }

  true
}
