// Finds how a slab of another size could make the same piece. It has to lie over the piece's box,
// and over no other paving.
part proofs/stand_ins

import ./cuts
import ./rules { covers, lies_on }
import ./site { Length, Line, Site, Slab, SlabSize }

// A slab of this size that could be laid in the other's stead, if there's any.
pub fn find(site: Site, slab: Slab, size: SlabSize) -> Slab? {
  claim if result is some(found) {
    rules.is_size(found, size) and rules.would_make_piece(site, found, slab)
  }

  claim if result is none {
    every other: Slab {
      if rules.is_size(other, size) { not rules.would_make_piece(site, other, slab) }
    }
  }

  box = cuts.bounds(site, slab) else panic("a slab is only laid over paving")
  find_turned(site, slab, box, size.long, size.short)
    else find_turned(site, slab, box, size.short, size.long)
}

fn find_turned(site: Site, slab: Slab, box: Slab, width: Length, height: Length) -> Slab? {
  proved require rules.is_tight_around(site, slab, box)
  claim if result is some(found) {
    found.width == width and found.height == height and rules.would_make_piece(site, found, slab)
  }

  claim if result is none {
    every other: Slab {
      if other.width == width and other.height == height {
        not rules.would_make_piece(site, other, slab)
      }
    }
  }

  proof same_piece_is_just_the_box(site, slab, box)
  found = try place(site, box, width, height)
  if cuts.is_whole(site, found) { return found }
  proof rivals_are_alike(site, found, box)
  narrowest = try site.narrowest_cut
  if cuts.is_sound(site, found, narrowest) { found } else { none }
}

spec fn is_over(slab: Slab, box: Slab) -> Bool {
  slab.x <= box.x
    and box.x + box.width <= slab.x + slab.width
    and slab.y <= box.y
    and box.y + box.height <= slab.y + slab.height
}

// The slab lies over all of the box, and over no other paving.
spec fn takes_just(site: Site, slab: Slab, box: Slab) -> Bool {
  is_over(slab, box) and every x: Int, y: Int {
    if lies_on(site, slab, x, y) { covers(box, x, y) }
  }
}

fn place(site: Site, box: Slab, width: Length, height: Length) -> Slab? {
  proved require box.x >= 0 and 0 <= box.y < site.rows.size
  claim if result is some(found) {
    found.width == width and found.height == height and takes_just(site, found, box)
  }

  claim if result is none {
    every other: Slab {
      if other.width == width and other.height == height { not takes_just(site, other, box) }
    }
  }

  if width < box.width or height < box.height { return none }
  highest = box.y + box.height - height
  (top, bottom) = (max(highest, 0), min(box.y + height, site.height()))
  var spans = List<Span>()
  for y in top..bottom {
    invariant spans.size == y - top and describes_rows(spans, site, box, width, top)

    spans.push(span_in_row(site, box, width, y))
  }

  for first in top..box.y + 1 {
    invariant every other: Slab {
      if other.width == width and other.height == height and max(other.y, 0) < first {
        not takes_just(site, other, box)
      }
    }

    // If the slab reaches the top of the grid, it does best to overhang that as far as it can.
    y = if first == 0 { highest } else { first }
    beneath = spans[first - top..min(y + height, bottom) - top]
    if leftmost(beneath, site, box, width, first) is some(x) { return Slab { x, y, width, height } }
  }

  none
}

// The columns that a slab can take in one row. `right` is just beyond them.
data Span { left: Int, right: Int }

// The first column at which the slab misses all other paving in the spans' rows, which start at
// `top`. That and the site are passed only so that the claims can speak of them.
fn leftmost(spans: [Span], site: Site, box: Slab, width: Length, top: Int) -> Int? {
  proved require width >= box.width and describes_rows(spans, site, box, width, top)
  claim if result is some(x) {
    box.x + box.width - width <= x <= box.x and is_clear(site, box, x, width, top, top + spans.size)
  }

  claim if result is none {
    every x in box.x + box.width - width..=box.x {
      not is_clear(site, box, x, width, top, top + spans.size)
    }
  }

  var left = box.x + box.width - width, right = box.x + width
  for i, span in spans {
    invariant box.x + box.width - width <= left and left + width <= right <= box.x + width
    invariant every x in box.x + box.width - width..=box.x {
      is_clear(site, box, x, width, top, top + i) == (left <= x and x + width <= right)
    }

    (left, right) = (max(left, span.left), min(right, span.right))
    prove every x in box.x + box.width - width..=box.x {
      is_clear(site, box, x, width, top, top + i + 1) == (left <= x and x + width <= right)
    }

    if left + width > right { return none }
  }

  left
}

spec fn is_clear(site: Site, box: Slab, left: Int, width: Int, top: Int, bottom: Int) -> Bool {
  every x in left..left + width, y in top..bottom { not is_in_the_way(site, box, x, y) }
}

spec fn describes_rows(spans: [Span], site: Site, box: Slab, width: Int, top: Int) -> Bool {
  every i in 0..spans.size { describes_row(spans[i], site, box, width, top + i) }
}

spec fn is_in_the_way(site: Site, box: Slab, x: Int, y: Int) -> Bool {
  rules.is_paving(site, x, y) and not covers(box, x, y)
}

// There's no other paving in the span, and some at each end that stops short of the slab's reach.
spec fn describes_row(span: Span, site: Site, box: Slab, width: Int, y: Int) -> Bool {
  end = box.x + box.width
  (every x in span.left..span.right { not is_in_the_way(site, box, x, y) })
    and span.left <= end <= span.right
    and (span.left == end - width or is_in_the_way(site, box, span.left - 1, y))
    and (span.right == box.x + width or is_in_the_way(site, box, span.right, y))
}

fn span_in_row(site: Site, box: Slab, width: Length, y: Size) -> Span {
  proved require y < site.rows.size and width >= box.width
  claim describes_row(result, site, box, width, y)

  Span { left: left_limit(site, box, width, y), right: right_limit(site, box, width, y) }
}

fn left_limit(site: Site, box: Slab, width: Length, y: Size) -> Int {
  end = box.x + box.width
  for x in reverse max(end - width, 0)..end {
    if is_other_paving(site, box, x, y) { return x + 1 }
  }

  end - width
}

fn right_limit(site: Site, box: Slab, width: Length, y: Size) -> Int {
  for x in box.x + box.width..min(box.x + width, site.rows[y].size) {
    if is_other_paving(site, box, x, y) { return x }
  }

  box.x + width
}

fn is_other_paving(site: Site, box: Slab, x: Int, y: Int) -> Bool {
  claim result == is_in_the_way(site, box, x, y)

  site.ground(x, y) is :paving
    and not (box.x <= x < box.x + box.width and box.y <= y < box.y + box.height)
}
