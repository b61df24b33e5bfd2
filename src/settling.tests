import ./gardens { garden, slab, with_cuts, with_fixed }

test "slabs are numbered by their first paved squares, and not by their overhangs" {
  site = garden(9, "2x1 1, 3x3 1", "##\n..\n...##\n...##")
  expect tidy(site, [slab(3, 1, 3, 3), slab(0, 0, 2, 1)]) == [slab(0, 0, 2, 1), slab(3, 2, 3, 3)]
}

test "a slab is slid flush with its piece, but never over other paving" {
  expect flush(garden(9, "4x1 1", "#..##.#"), slab(2, 0, 4, 1)) == slab(1, 0, 4, 1)
  expect flush(garden(9, "4x1 1", "#.##.#"), slab(1, 0, 4, 1)) == slab(1, 0, 4, 1)
}

test "a slab that's saved from the saw saves another, while the spares last" {
  site = garden(9, "1x1 1, 2x1 2, 3x1 1", "##.#.#")
  expect tidy(site, [slab(0, 0, 3, 1), slab(3, 0, 2, 1), slab(5, 0, 2, 1)])
    == [slab(0, 0, 2, 1), slab(3, 0, 1, 1), slab(5, 0, 2, 1)]
}

test "slabs that touch only where they overhang aren't twins" {
  slabs = [slab(0, 0, 2, 2), slab(2, 0, 2, 2)]
  expect count_twins(garden(9, "2x2 2", "####\n#TT#"), slabs) == 1
  expect count_twins(garden(9, "2x2 2", "##T#\n#T##"), slabs) == 0
}

test "a spare makes any piece of a size that's overdrawn, so that a slab is freed for the rest" {
  site = with_cuts(1, garden(9, "2x2 1, 3x3 1, 9x9 1", "..##\n####\n####\n..##"))
  expect tidy(site, [slab(0, 1, 2, 2), slab(2, 1, 2, 2)]) == [slab(-1, 1, 3, 3), slab(2, 1, 2, 2)]
}

test "a spare isn't cut for a fixed slab, or for one that's in stock" {
  (first, last) = (slab(0, 0, 2, 2), slab(2, 0, 2, 2))
  site = with_cuts(1, garden(9, "2x2 1, 3x3 2", "####\n####"))
  expect tidy(with_fixed([last], site), [first, last]) == [slab(-1, 0, 3, 3), last]
  expect tidy(site, [first]) == [first]
}
