import ./gardens { garden, rectangle, slab, with_fixed }

fn scale_of(slabs: Str, outline: Str) -> Int { Grid(garden(9, slabs, outline)).scale }

test "a cell divides both sides of every slab that fits" {
  expect scale_of("4x4 1, 8x4 0, 9x1 1", rectangle(8, 8)) == 4
  expect scale_of(each("4x4 1, 6x4 0", "4x4 1, 4x2 1"), rectangle(8, 8)) == 2
  expect scale_of("9x9 1", rectangle(8, 8)) == 1
}

test "the cells start from the paving, wherever it's drawn" {
  expect Grid(garden(9, "3x3 1", ".\n" + ".....###\n".repeat(3)))
    == Grid { scale: 3, left: 2, top: 1 }
}

test "one edge that's out of step, on any side, keeps the grid as it's drawn" {
  outline = each("##.#\n##.#", "###\n###", "##\n##\n..\n##", "##\n##\n##")
  expect scale_of("2x2 9", outline) == 1
}

test "a fixed slab starts at the corner of a cell" {
  site = garden(9, "4x4 9", rectangle(12, 12))
  for (x, y, scale) in [(4, 8, 4), (2, 8, 2), (4, 7, 1)] {
    expect Grid(with_fixed([slab(x, y, 4, 4)], site)).scale == scale
  }
}
