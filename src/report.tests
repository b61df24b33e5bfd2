import ./backtrack { Backtracker, Limits }
import ./board { Board }
import ./gardens { garden, rectangle }
import ./model

fn designed(seam: Int, slabs: Str, outline: Str) -> Design {
  search.design(garden(seam, slabs, outline), 1, restart_steps: 0)
}

fn reason_for(seam: Int, slabs: Str, outline: Str) -> Text {
  advice(designed(seam, slabs, outline))[0]
}

// With seams of 1 and no 1x1 slabs, each island can only be paved with a single slab.
const islands = """
  ###.##.#.##.###.###
  ....##.#........###
  ##.......##.###....
  ...##.##.##........
  """

test "the shopping list has each size that's lacking, smallest first, and no other" {
  design = designed(1, "3x1 1, 2x2 0, 2x1 1, 3x2 4", islands)
  expect text(design) == """
    UNFINISHED: 22 of 33 squares left bare
    Your slabs can cover at most 29 squares.
    More slabs would finish this plan: 4 of 2x1, 2 of 3x1, 2 of 2x2.

    Size    Stock    Laid   Spare
    2x1         1       1       0
    3x1         1       1       0
    2x2         0       0       0
    3x2         4       1       3

    """
}

test "too little stock is explained, with the area of the slabs that fit" {
  expect reason_for(9, "2x1 1, 2x2 1, 5x5 9", rectangle(4, 4))
    == "Your slabs can cover at most 6 squares."
  expect reason_for(9, "1x1 1", "##") == "Your slabs can cover at most 1 square."
}

test "an uneven area is explained, with its divisor" {
  expect reason_for(9, "3x1 9, 3x2 9, 1x1 0", rectangle(4, 4))
    == "Every slab covers a multiple of 3 squares, and the patio doesn't."
}

test "an uneven area isn't blamed on every slab, if one that doesn't fit is an exception" {
  expect reason_for(9, "2x1 9, 5x5 1", rectangle(3, 3))
    == "Every slab that fits covers a multiple of 2 squares, and the patio doesn't."
}

test "a search that ruled out every layout is told from one that gave up" {
  expect reason_for(9, "1x1 4", rectangle(2, 2))
    == "No layout of these slabs keeps the rules. Try longer seams, or more sizes."
  expect reason_for(5, "2x1 32, 2x2 32, 3x2 32", rectangle(20, 16))
    == "The search gave up. Try another seed, longer seams, or more sizes."
}

test "a finished patio needs no advice" { expect advice(designed(9, "2x1 1", "##")) == [] }

test "the relaying line counts the touching pairs in the first layout and in the plan" {
  site = garden(6, "1x1 20, 2x1 20, 2x2 20, 3x2 20", rectangle(10, 8))
  seed = each(1..=3)

  // A patio this small is first laid in one go, so the same seed repeats that layout here.
  var board = Board(site), backtracker = Backtracker(board, seed)
  limits = Limits { steps: 20_000_000, shortfall: 0 }
  expect backtracker.fill(edit board, board.bare_cells(), limits) == :filled
  before = model.count_twins(board.pieces().map(piece => board.slab(piece)))

  design = search.design(site, seed)
  after = model.count_twins(design.plan.slabs)
  expect after <= before / 2
  expect text(design).lines()[1]
    == "Relaying cut touching pairs of one size from {before} to {after}."
}

test "there's no relaying line if it gained nothing, or if the patio is unfinished" {
  expect not text(designed(9, "2x1 3", "######")).contains("Relaying")

  unfinished = designed(6, "1x1 10, 2x1 10, 2x2 10", rectangle(10, 8))
  expect unfinished.twins_after < unfinished.twins_before
  expect not text(unfinished).contains("Relaying")
}
