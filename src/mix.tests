import ./board { Piece }
import ./site_file

fn strip(slabs: Str) -> Board {
  Board(site_file.parse("seam 9\n{slabs}\noutline\n{"#".repeat(30)}"))
}

test "aims for equal numbers, unless a size is scarce" {
  expect even_level(strip("slab 1x1 900\nslab 2x1 50").pallets, 30) == 10
  expect even_level(strip("slab 1x1 4\nslab 2x1 50").pallets, 30) == 13
  expect even_level(strip("slab 1x1 4\nslab 2x1 5").pallets, 30) == 30
}

test "a size that has fallen behind is favored" {
  var board = strip("slab 1x1 50\nslab 2x1 50")
  mix = Mix(board)
  expect mix.weight(board, 0) == mix.weight(board, 1)
  board.lay(Piece { at: board.bare_cells()[0], kind: 0, width: 1, height: 1 })
  expect mix.weight(board, 0) < mix.weight(board, 1)
}

test "a size is outsize if it's far larger than the rest and scarce, and the rest will mostly do" {
  expect outsize_kinds(strip("slab 1x1 50\nslab 2x1 50\nslab 9x1 {each(0, 1)}")) == [2]
  expect outsize_kinds(strip("slab 1x1 50\nslab 2x1 50\nslab 4x1 1")) == []
  expect outsize_kinds(strip("slab 1x1 50\nslab 2x1 50\nslab 20x1 50")) == []
  expect outsize_kinds(strip("slab 1x1 4\nslab 2x1 4\nslab 9x1 0")) == []
}
