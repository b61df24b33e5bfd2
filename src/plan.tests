import ./gardens { garden, slab, with_cuts, with_fixed }

fn stocked(outline: Str, seam: Int = 9) -> Site { garden(seam, "1x1 4, 2x1 4, 3x1 2", outline) }

test "a pinwheel is a complete plan, and the rest of the stock is spare" {
  pinwheel = [
    slab(0, 0, 2, 1),
    slab(2, 0, 1, 2),
    slab(0, 1, 1, 2),
    slab(1, 1, 1, 1),
    slab(1, 2, 2, 1),
  ]
  plan = check(stocked("###\n###\n###", seam: 2), pinwheel)
  expect plan.is_complete()
  expect plan.spares.values() == [3, 0, 2]
}

test "squares without a slab are bare, but a tree pit isn't" {
  plan = check(stocked("##T#"), [slab(0, 0, 2, 1)])
  expect not plan.is_complete()
  expect plan.bare.keys() == [Square { x: 3, y: 0 }]
}

expect check(stocked("#T"), [slab(0, 0, 2, 1)]) fails :off_paving
expect check(stocked("##\n#"), [slab(1, 0, 1, 2)]) fails :off_paving
expect check(stocked("###"), [slab(0, 0, 2, 1), slab(1, 0, 2, 1)]) fails :overlap
expect check(stocked("##\n##"), [slab(0, 0, 2, 2)]) fails :over_stock
expect check(stocked("#####"), [0, 1, 2, 3, 4].map(x => slab(x, 0, 1, 1))) fails :over_stock

test "three slabs may meet at a tree pit's corner, but four may never meet" {
  three = [slab(0, 0, 1, 1), slab(1, 0, 1, 1), slab(0, 1, 1, 1)]
  expect check(stocked("##\n#T"), three).is_complete()
  expect check(stocked("##\n##"), three + [slab(1, 1, 1, 1)]) fails :four_corners
}

test "a seam may reach the limit but not pass it, in either direction" {
  across = [slab(0, 0, 3, 1), slab(0, 1, 1, 1), slab(1, 1, 2, 1)]
  expect check(stocked("###\n###", seam: 3), across).is_complete()
  expect check(stocked("###\n###", seam: 2), across) fails :long_seam

  down = across.map(each => slab(each.y, each.x, each.height, each.width))
  expect check(stocked("##\n##\n##", seam: 3), down).is_complete()
  expect check(stocked("##\n##\n##", seam: 2), down) fails :long_seam
}

test "a tree pit ends a seam" {
  slabs = [slab(0, 0, 3, 1), slab(0, 1, 1, 1), slab(2, 1, 1, 1)]
  expect check(stocked("###\n#T#", seam: 1), slabs).is_complete()
}

test "a slab may overhang, if it may be cut and its piece is wide enough" {
  overhanging = [slab(-1, 0, 3, 1)]
  expect check(with_cuts(1, stocked("##")), overhanging).spares.values() == [4, 4, 1]
  expect check(with_cuts(2, stocked("##")), overhanging) fails :bad_cut
  expect check(stocked("##"), overhanging) fails :off_paving
  expect check(with_cuts(9, stocked("##")), [slab(0, 0, 2, 1)]).is_complete()
}

expect check(with_cuts(1, stocked("#T")), [slab(1, 0, 1, 1)]) fails :bad_cut

test "overhangs may overlap, but pieces may not" {
  slabs = [slab(0, 0, 2, 1), slab(1, 0, 3, 1)]
  expect check(with_cuts(1, stocked("#T#")), slabs).is_complete()
  expect check(with_cuts(1, stocked("###")), slabs) fails :overlap
}

test "an overhang makes no seam and no corner" {
  rows = [slab(0, 0, 3, 1), slab(0, 1, 3, 1)]
  expect check(with_cuts(1, stocked("##\n##", seam: 2)), rows).is_complete()
  expect check(with_cuts(1, stocked("##\n##", seam: 1)), rows) fails :long_seam

  four = [slab(0, 0, 1, 1), slab(1, 0, 2, 1), slab(0, 1, 1, 1), slab(1, 1, 2, 1)]
  expect check(with_cuts(1, stocked("##.\n#T#")), four).is_complete()
  expect check(with_cuts(1, stocked("##\n##")), four) fails :four_corners
}

test "a fixed slab may not be left out, moved, turned or swapped for another size" {
  site = with_fixed([slab(0, 0, 2, 1)], stocked("###\n###"))
  expect check(site, [slab(2, 0, 1, 2), slab(0, 0, 2, 1)]).spares.values() == [4, 2, 2]
  expect check(site, []) fails :fixed_slab_moved
  other = each(slab(1, 0, 2, 1), slab(0, 0, 1, 2), slab(0, 0, 3, 1))
  expect check(site, [other]) fails :fixed_slab_moved
}

test "a fixed slab is never cut, and no other is cut to fit around it" {
  site = with_cuts(1, stocked("###T"))
  expect check(with_fixed([slab(2, 0, 2, 1)], site), [slab(2, 0, 2, 1)]) fails :off_paving
  slabs = [slab(0, 0, 2, 1), slab(1, 0, 3, 1)]
  expect check(with_fixed(slabs[..1], site), slabs) fails :overlap
}
