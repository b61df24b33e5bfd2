import ./gardens { garden, rectangle }

fn designed(seam: Int, slabs: Str, outline: Str) -> Design {
  search.design(garden(seam, slabs, outline), 1, restart_steps: 0)
}

// With seams of 1 and no 1x1 slabs, each island can only be paved with a single slab.
const islands = """
  ###.##.#.##.###.###
  ....##.#........###
  ##.......##.###....
  ...##.##.##........
  """

test "the shopping list has each size that's lacking, smallest first, and no other" {
  design = designed(1, "3x1 1, 2x2 0, 2x1 1, 3x2 4", islands)
  expect text(design) == """
    UNFINISHED: 22 of 33 squares left bare
    Your slabs can cover at most 29 squares.
    More slabs would finish this plan: 4 of 2x1, 2 of 3x1, 2 of 2x2.

    Size    Stock    Laid   Spare
    2x1         1       1       0
    3x1         1       1       0
    2x2         0       0       0
    3x2         4       1       3

    """
}
