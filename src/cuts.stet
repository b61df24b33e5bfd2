// Measures a slab's piece, which is the paving beneath it. A slab can be far larger than the grid,
// so nothing here visits all of its overhang.
part proofs/cuts

import ./rules { covers, lies_along, lies_on }
import ./site { Length, Line, Site, Slab, Square }

spec fn comes_before(column: Int, row: Int, x: Int, y: Int) -> Bool {
  row < y or (row == y and column < x)
}

pub fn is_whole(site: Site, slab: Slab) -> Bool {
  claim result == rules.is_whole(site, slab)

  for y in slab.y..slab.y + slab.height {
    for x in slab.x..slab.x + slab.width {
      invariant every column: Int, row: Int {
        if covers(slab, column, row) and comes_before(column, row, x, y) {
          rules.is_paving(site, column, row)
        }
      }

      prove covers(slab, x, y) and rules.is_paving(site, x, y) == (site.ground(x, y) is :paving)
      if site.ground(x, y) is not :paving { return false }
    }
  }

  true
}

// The smallest rectangle around the piece, or none if there's no paving beneath the slab.
pub fn bounds(site: Site, slab: Slab) -> Slab? {
  claim (result is not none) == rules.has_piece(site, slab)
  claim if result is some(box) { rules.is_tight_around(site, slab, box) }

  var left = Int.max_value(), top = Int.max_value(), right = 0, bottom = 0
  for y in max(slab.y, 0)..min(slab.y + slab.height, site.height()) {
    for x in max(slab.x, 0)..min(slab.x + slab.width, site.rows[y].size) {
      invariant every column: Int, row: Int {
        if lies_on(site, slab, column, row) and comes_before(column, row, x, y) {
          left <= column < right and top <= row < bottom
        }
      }

      invariant if right == 0 {
        left == Int.max_value() and top == Int.max_value()
      } else {
        rules.reaches_sides(site, slab, left, top, right, bottom)
      }

      if site.rows[y][x] is not :paving { continue }
      (left, right) = (min(left, x), max(right, x + 1))
      (top, bottom) = (min(top, y), y + 1)
    }
  }

  if right == 0 { return none }
  Slab { x: left, y: top, width: right - left, height: bottom - top }
}

pub fn area(site: Site, slab: Slab) -> Int {
  claim result == rules.piece_in_rows(site, slab, site.rows.size)

  proof rows_above_add_nothing(site, slab, max(slab.y, 0))
  var count = 0
  for y in max(slab.y, 0)..min(slab.y + slab.height, site.height()) {
    count += area_in_row(site, slab, y)
  }

  count
}

fn area_in_row(site: Site, slab: Slab, y: Size) -> Int {
  require y < site.rows.size
  claim result == rules.piece_in_row(site, slab, y, site.rows[y].size)

  var count = 0
  for x in max(slab.x, 0)..min(slab.x + slab.width, site.rows[y].size) {
    count += Int(is_on(site, slab, x, y))
  }

  count
}

// The piece, if it's cut and has no notch.
pub fn plain_rectangle(site: Site, slab: Slab) -> Slab? {
  claim every box: Slab {
    (result == box) == rules.is_cut_to_rectangle(site, slab, box)
  }

  if is_whole(site, slab) { return none }
  box = try bounds(site, slab)
  if is_whole(site, box) { box } else { none }
}

// Whether the piece is in one part, with no sliver, slot or hole.
pub fn is_sound(site: Site, slab: Slab, narrowest: Length) -> Bool {
  claim result == rules.is_sound(site, slab, narrowest)

  box = bounds(site, slab) else return false
  has_sound_lines(site, slab, box, :row, narrowest)
    and has_sound_lines(site, slab, box, :column, narrowest)
    and has_joined_rows(site, slab, box)
}

fn has_sound_lines(site: Site, slab: Slab, box: Slab, line: Line, narrowest: Length) -> Bool {
  proved require rules.is_tight_around(site, slab, box)
  claim result == rules.has_sound_lines(site, slab, line, narrowest)

  (first, count) = if line is :row { (box.y, box.height) } else { (box.x, box.width) }
  for index in first..first + count {
    if not is_sound_line(site, slab, box, line, index, narrowest) { return false }
  }

  true
}

fn is_sound_line(
  site: Site,
  slab: Slab,
  box: Slab,
  line: Line,
  index: Int,
  narrowest: Length,
) -> Bool {
  proved require rules.is_tight_around(site, slab, box)
  claim result == rules.is_sound_line(site, slab, line, index, narrowest)

  (first, count) = if line is :row { (box.x, box.width) } else { (box.y, box.height) }
  var end = first, length = 0
  for at in first..first + count {
    invariant length >= 0 and end <= at and every earlier: Int {
      (earlier < at and lies_along(site, slab, line, index, earlier))
        == (end - length <= earlier < end)
    }

    (x, y) = if line is :row { (at, index) } else { (index, at) }
    if not is_on(site, slab, x, y) { continue }
    if length > 0 and end < at { return false }
    end = at + 1
    length += 1
  }

  prove not lies_along(site, slab, line, index, end - length - 1)
  prove not lies_along(site, slab, line, index, end)
  prove length == 0 or lies_along(site, slab, line, index, end - 1)
  length == 0 or length >= narrowest
}

fn has_joined_rows(site: Site, slab: Slab, box: Slab) -> Bool {
  proved require rules.is_tight_around(site, slab, box)
  claim result == rules.has_joined_rows(site, slab)

  for y in box.y + 1..box.y + box.height {
    if not joins_row_above(site, slab, box, y) { return false }
  }

  true
}

fn joins_row_above(site: Site, slab: Slab, box: Slab, y: Int) -> Bool {
  proved require rules.is_tight_around(site, slab, box)
  claim result == rules.joins_row_above(site, slab, y)

  for x in box.x..box.x + box.width {
    if is_on(site, slab, x, y - 1) and is_on(site, slab, x, y) { return true }
  }

  false
}

fn is_on(site: Site, slab: Slab, x: Int, y: Int) -> Bool {
  claim result == lies_on(site, slab, x, y)

  slab.x <= x < slab.x + slab.width
    and slab.y <= y < slab.y + slab.height
    and site.ground(x, y) is :paving
}
