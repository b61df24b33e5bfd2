import ./backtrack { Limits }
import ./gardens { garden, rectangle }
import ./search

// No attempt finishes this, and most leave holes as well as borrowing slabs.
fn tight_site() -> Site {
  garden(4, "2x1 10, 2x2 7, 3x2 4", "#\n.\n" + rectangle(9, 8))
}

test "restarts keep the nearest miss" {
  set_time_limit(120s)
  empty = Board(tight_site())
  var improved = 0
  for seed in 1..=3 {
    var once = Backtracker(empty, seed), again = Backtracker(empty, seed)
    first = attempt(empty, edit once)
    best = best_on_grid(empty, edit again, 20_000_000)
    expect best.faults() <= first.faults()
    if best.bare_area < first.bare_area { improved += 1 }
  }

  expect improved > 0
}

test "if borrowed slabs wouldn't finish the plan, spare ones are laid in their place" {
  set_time_limit(120s)

  // This repeats the search as far as its first attempt.
  var board = Board(tight_site()), backtracker = Backtracker(board, 1)
  limits = Limits { effort: budget.for_every_layout(board), shortfall: 0 }
  expect backtracker.fill(edit board, board.bare_cells(), limits) == :impossible
  first = attempt(board, edit backtracker)

  found = search.design(tight_site(), 1)
  expect found.suggested == [] and found.plan.bare.size < first.bare_area + first.shortfall
}
