import ./gardens { garden, rectangle, with_cuts }

fn counted(slabs: Str, outline: Str) -> Verdict? { by_counting(garden(9, slabs, outline)) }

test "stock that's just enough isn't too little" {
  expect counted("2x1 4, 1x1 1", rectangle(3, 3)) is none
  expect counted("2x1 4, 1x1 0", rectangle(3, 3)) == :too_little_stock(8)
}

test "a slab counts only if it fits in the grid, one way round or the other" {
  outline = each(rectangle(5, 2), rectangle(2, 5))
  expect counted("5x1 1, 6x1 9, 3x3 9, 2x2 1", outline) == :too_little_stock(9)
}

test "the divisor is the greatest one, of the slabs that are in stock and fit" {
  expect counted("2x2 9, 4x2 9", rectangle(6, 3)) == :uneven_area(4)
  expect counted("3x2 9, 3x3 9, 1x1 0, 5x1 9", rectangle(4, 4)) == :uneven_area(3)
  expect counted("2x2 9, 3x2 9", rectangle(6, 3)) is none
}

fn measured(slabs: Str, outline: Str) -> Verdict? { by_measuring(garden(9, slabs, outline)) }

test "the step is the greatest divisor of both sides of every size" {
  expect measured("12x8 1, 18x12 1", rectangle(18, 13))
    == :out_of_step(2, Stretch { line: :column, index: 0, start: 0, length: 13 })
  expect measured("12x8 1, 18x12 0", rectangle(18, 13))
    == :out_of_step(4, Stretch { line: :row, index: 0, start: 0, length: 18 })
  expect measured(each("3x2 9", "2x2 0", "6x6 9"), rectangle(5, 5)) is none
}

test "stretches are tried along the rows, and then down the columns" {
  expect measured("2x2 9", "##\n##T#####.###\n#")
    == :out_of_step(2, Stretch { line: :row, index: 1, start: 3, length: 5 })
  expect measured("2x2 9", "##.##\n##\nT\n##\n##\n##\n.\n##")
    == :out_of_step(2, Stretch { line: :column, index: 0, start: 3, length: 3 })
}

test "with cuts, every slab counts at its full area, however large" {
  expect by_counting(with_cuts(1, garden(9, "6x1 1, 2x2 1", rectangle(4, 4))))
    == :too_little_stock(10)
  huge = "1000000000x1000000000 1000000000"
  expect by_counting(with_cuts(1, garden(9, huge, rectangle(4, 4)))) is none
}

test "with cuts, neither the area nor a stretch has to be in step" {
  site = with_cuts(1, garden(9, "2x2 9", rectangle(3, 3)))
  expect by_counting(site) is none and by_measuring(site) is none
}

test "a sliver beside a pit rules out every layout, unless a piece or a whole slab is as narrow" {
  outline = rectangle(12, 4) + "##TTTT######\n".repeat(4) + rectangle(12, 4)
  expect is_ruled_out(with_cuts(3, garden(9, "4x4 9, 4x2 0", outline)))
  expect not is_ruled_out(with_cuts(2, garden(9, "4x4 9, 4x2 0", outline)))
  expect not is_ruled_out(with_cuts(3, garden(9, "4x4 9, 4x2 1", outline)))
}
