import ./gardens { garden, rectangle }

fn counted(slabs: Str, outline: Str) -> Verdict? { by_counting(garden(9, slabs, outline)) }

test "stock that's just enough isn't too little" {
  expect counted("2x1 4, 1x1 1", rectangle(3, 3)) is none
  expect counted("2x1 4, 1x1 0", rectangle(3, 3)) == :too_little_stock(8)
}

test "a slab counts only if it fits in the grid, one way round or the other" {
  outline = each(rectangle(5, 2), rectangle(2, 5))
  expect counted("5x1 1, 6x1 9, 3x3 9, 2x2 1", outline) == :too_little_stock(9)
}

test "the divisor is the greatest one, of the slabs that are in stock and fit" {
  expect counted("2x2 9, 4x2 9", rectangle(6, 3)) == :uneven_area(4)
  expect counted("3x2 9, 3x3 9, 1x1 0, 5x1 9", rectangle(4, 4)) == :uneven_area(3)
  expect counted("2x2 9, 3x2 9", rectangle(6, 3)) is none
}
