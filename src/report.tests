import random { Rng }
import ./backtrack { Backtracker, Limits }
import ./board { Board }
import ./gardens { garden, rectangle, with_cuts }
import ./model
import ./search

fn designed(seam: Int, slabs: Str, outline: Str) -> Design {
  search.design(garden(seam, slabs, outline), 1, restart_effort: 0)
}

fn reason_for(seam: Int, slabs: Str, outline: Str) -> Text {
  advice(designed(seam, slabs, outline))[0]
}

// With seams of 1 and no 1x1 slabs, each island can only be paved with a single slab.
const islands = """
  ###.##.#.##.###.###
  ....##.#........###
  ##.......##.###....
  ...##.##.##........
  """

test "the shopping list has each size that's lacking, smallest first, and no other" {
  design = designed(1, "3x1 1, 2x2 0, 2x1 1, 3x2 4", islands)
  expect text(design) == """
    UNFINISHED: 22 of 33 squares left bare
    Your slabs can cover at most 29 squares.
    More slabs would finish this plan: 4 of 2x1, 2 of 3x1, 2 of 2x2.

    Size    Stock    Laid   Spare
    2x1         1       1       0
    3x1         1       1       0
    2x2         0       0       0
    3x2         4       1       3

    """
}

test "too little stock is explained, with the area of the slabs that fit" {
  expect reason_for(9, "2x1 1, 2x2 1, 5x5 9", rectangle(4, 4))
    == "Your slabs can cover at most 6 squares."
  expect reason_for(9, "1x1 1", "##") == "Your slabs can cover at most 1 square."
}

test "an uneven area is explained, with its divisor" {
  expect reason_for(9, "3x1 9, 3x2 9, 1x1 0", rectangle(4, 4))
    == "Every slab covers a multiple of 3 squares, and the patio doesn't."
}

test "an uneven area isn't blamed on every slab, if one that doesn't fit is an exception" {
  expect reason_for(9, "2x1 9, 5x5 1", rectangle(3, 3))
    == "Every slab that fits covers a multiple of 2 squares, and the patio doesn't."
}

test "a search that ruled out every layout is told from one that gave up" {
  expect reason_for(9, "1x1 4", rectangle(2, 2))
    == "No layout of these slabs keeps the rules. Try longer seams, or more sizes."
  expect reason_for(5, "2x1 32, 2x2 32, 3x2 32", rectangle(20, 16))
    == "The search gave up. Try another seed, longer seams, or more sizes."
}

test "with a `cut` line, a search that gave up suggests narrower cuts too" {
  site = with_cuts(2, garden(9, "2x2 1", "#"))
  expect reason(:gave_up, site)
    == ["The search gave up. Try another seed, longer seams, narrower cuts, or more sizes."]
}

test "a patio that's out of step with its slabs is told so" {
  expect reason_for(72, "12x12 30, 24x12 30, 24x24 30, 36x24 30", rectangle(246, 192))
    == "The slabs that fit go in steps of 12 squares, and row 1 has a stretch of 246."
  expect reason_for(6, "2x2 3", ".##.##\n.##.##\n.##.##")
    == "The slabs that fit go in steps of 2 squares, and column 2 has a stretch of 3."
  expect reason_for(6, "2x2 4", "......\n##T###\n##T###\n......\n##....\n##....\n##....")
    == "The slabs that fit go in steps of 2 squares, and row 2 has a stretch of 3."
}

test "the step leaves out sizes that aren't in stock or don't fit" {
  expect reason_for(6, each("2x2 3", "2x2 3, 3x3 0, 9x4 2"), "###.###\n###.###")
    == "The slabs that fit go in steps of 2 squares, and row 1 has a stretch of 3."
}

test "a stretch's figures have no commas" {
  outline = ".\n".repeat(1000) + "{"#".repeat(1001)}.#\n".repeat(2)
  expect reason_for(6, "2x2 501", outline)
    == "The slabs that fit go in steps of 2 squares, and row 1001 has a stretch of 1001."
}

test "the reasons about area come before a stretch, and a patio that's in step has none" {
  expect reason_for(6, "2x2 1", rectangle(3, 2)) == "Your slabs can cover at most 4 squares."
  expect reason_for(6, "2x2 3", rectangle(3, 2))
    == "Every slab covers a multiple of 4 squares, and the patio doesn't."
  expect reason_for(6, "4x2 2", "##.##\n##.##")
    == "No layout of these slabs keeps the rules. Try longer seams, or more sizes."
}

test "a finished patio needs no advice" { expect advice(designed(9, "2x1 1", "##")) == [] }

test "the relaying line counts the touching pairs in the first layout and in the plan" {
  site = garden(6, "1x1 20, 2x1 20, 2x2 20, 3x2 20", rectangle(10, 8))
  seed = each(1..=3)

  // A patio this small is first laid in one go, so the same seed repeats that layout here.
  var board = Board(site), backtracker = Backtracker(board, seed)
  limits = Limits { effort: 20_000_000, shortfall: 0 }
  expect backtracker.fill(edit board, board.bare_cells(), limits) == :filled
  before = model.count_twins(board.pieces().map(piece => board.slab(piece)))

  design = search.design(site, seed)
  after = model.count_twins(design.plan.slabs)
  expect after <= before / 2
  expect text(design).lines()[1]
    == "Relaying cut touching pairs of one size from {before} to {after}."
}

test "there's no relaying line if it gained nothing, or if the patio is unfinished" {
  expect not text(designed(9, "2x1 3", "######")).contains("Relaying")

  unfinished = designed(6, "1x1 10, 2x1 10, 2x2 10", rectangle(10, 8))
  expect unfinished.twins_after < unfinished.twins_before
  expect not text(unfinished).contains("Relaying")
}

test "a long size widens its column of the spare list" {
  expect text(designed(6, "2x1 3, 120x60 10, 120x120 4", "##")) == """
    Complete: 2 squares paved with 1 slab

    Size      Stock    Laid   Spare
    2x1           3       1       2
    120x60       10       0      10
    120x120       4       0       4

    """
}

test "a huge count widens just the columns that it's in" {
  expect text(designed(6, "2x1 1000000000", "##")) == """
    Complete: 2 squares paved with 1 slab

    Size       Stock    Laid     Spare
    2x1   1000000000       1 999999999

    """
}

fn number_of_any_length(edit rng: Rng) -> Int { rng.between(1, 10.pow(rng.between(1, 9))) }

test "each column of the spare list is as wide as usual, or as its longest entry" (seed: u16) {
  var rng = random.new(seed), site = garden(6, "2x1 1", "##")
  for _ in 0..rng.below(4) {
    size = SlabSize.of(number_of_any_length(edit rng), number_of_any_length(edit rng))
    site.stock[size] = number_of_any_length(edit rng)
  }

  lines = text(search.design(site, 1)).lines()
  rows = lines.last_items(site.stock.size + 1)
  var left = 0
  for column, usual_width in [5, 7, 7, 7] {
    entries = rows.map(line => line.words().list()[column])
    width = max(usual_width, entries.map(entry => entry.size).max() else 0)
    for i, entry in entries {
      start = if column == 0 { left } else { left + width - entry.size }
      expect rows[i].slice(start, start + entry.size) == entry
    }

    left += width + 1
  }

  expect rows.all(line => line.size == left - 1)
}
