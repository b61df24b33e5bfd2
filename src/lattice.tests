import ./gardens { garden, rectangle }

fn scales_of(slabs: Str, side: Int) -> List<Length> {
  scales(garden(9, slabs, rectangle(side, side)))
}

test "a lattice suits the slabs in stock, and a small patio gets finer ones than a large one" {
  expect scales_of("24x12 9, 36x24 9, 5x5 0", 30) == [12, 6, 3, 1]
  expect scales_of("24x12 9, 36x24 9, 5x5 0", 320) == [12, 6]
  expect scales_of("24x12 0", 320) == [12, 6]
}

test "odd slabs are left out if the rest are enough, and at first only if they're few" {
  expect scales_of("1x1 5, 24x12 999", 320) == [12, 6, 1]
  expect scales_of("1x1 500, 24x12 4", 30) == [1, 12]
  expect scales_of("1x1 5, 24x12 3", 30) == [1]
}

test "one slab that's too large for the grid doesn't spoil the lattice for the rest" {
  expect scales_of("1000x1000 1, 24x12 999", 320) == [12, 6, 4, 1000]
}

test "a lattice starts from the longest edge, unless that would put a post in mid-slab" {
  expect origins(garden(9, "6x6 1", "..###########\n..#########"), 6, :row)[0] == -4
  expect origins(garden(9, "6x6 1", "..##T########\n..#########"), 6, :row)[0] == -1
}
