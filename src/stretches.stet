// Slabs that finish a patio fill each stretch of it from end to end. So a number that divides all
// of their sides has to divide every stretch.
import ./rules { is_out_of_step, is_paving_along }
import ./site { Line, Site, Stretch }

// The largest number that divides both sides of each slab that's in stock and fits. It's 0 if there
// are none.
pub fn step_of(site: Site) -> Int {
  claim every step: Int { rules.is_step(step, site) == (step == result and result > 0) }

  var step = 0
  for size, count in site.stock {
    invariant step >= 0 and every seen, seen_count in site.stock {
      if not _rest.has(seen) and seen_count > 0 and site.has_room_for(seen) {
        step > 0 and seen.long % step == 0 and seen.short % step == 0
      }
    }

    invariant every other: Int {
      if rules.divides_sides(other, site) { step % other == 0 }
    }

    invariant step == 0
      or any seen, seen_count in site.stock { seen_count > 0 and site.has_room_for(seen) }

    if count > 0 and site.has_room_for(size) { step = step.gcd(size.long.gcd(size.short)) }
  }

  prove if step > 0 { rules.divides_sides(step, site) }
  step
}

pub fn first_out_of_step(site: Site, step: Int) -> Stretch? {
  require step > 0
  claim if result is some(first) { rules.is_first_out_of_step(site, step, first) }
  claim if result is none {
    every stretch: Stretch { not is_out_of_step(site, step, stretch) }
  }

  first_along(site, step, :row) else first_along(site, step, :column)
}

fn first_along(site: Site, step: Int, line: Line) -> Stretch? {
  require step > 0
  claim if result is some(first) { first.line == line and is_out_of_step(site, step, first) }
  claim every other: Stretch {
    if other.line == line and is_out_of_step(site, step, other) {
      result is some(first) and not rules.is_tried_before(other, first)
    }
  }

  (width, height) = (site.width(), site.height())
  (line_count, line_length) = if line is :row { (height, width) } else { (width, height) }
  for index in 0..line_count {
    invariant every other: Stretch {
      if other.line == line and other.index < index { not is_out_of_step(site, step, other) }
    }

    for start in 0..line_length {
      invariant every other: Stretch {
        if other.line == line and other.index == index and other.start < start {
          not is_out_of_step(site, step, other)
        }
      }

      stretch = starting_at(site, line, index, start) else continue
      if stretch.length % step != 0 { return stretch }
    }
  }

  none
}

pub fn has_shorter_than(site: Site, length: Int) -> Bool {
  for y, row in site.rows {
    for x in 0..row.size {
      if starting_at(site, :row, y, x) is some(across) and across.length < length { return true }
      if starting_at(site, :column, x, y) is some(down) and down.length < length { return true }
    }
  }

  false
}

fn starting_at(site: Site, line: Line, index: Int, start: Int) -> Stretch? {
  claim every stretch: Stretch {
    (result == stretch)
      == (rules.is_stretch(site, stretch)
        and stretch.line == line
        and stretch.index == index
        and stretch.start == start)
  }

  if is_paving(site, line, index, start - 1) { return none }
  var length = 0
  while is_paving(site, line, index, start + length) {
    invariant length >= 0
      and every at in start..start + length { is_paving_along(site, line, index, at) }

    length += 1
  }

  if length == 0 { none } else { Stretch { line, index, start, length } }
}

fn is_paving(site: Site, line: Line, index: Int, at: Int) -> Bool {
  claim result == is_paving_along(site, line, index, at)

  (x, y) = if line is :row { (at, index) } else { (index, at) }
  site.ground(x, y) is :paving
}
