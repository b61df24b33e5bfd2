import random
import ./gardens { garden, slab, with_cuts }
import ./model
import ./site { Ground, max_number }

test "a slab is slid along a pit until it clears the paving on both sides" {
  site = with_cuts(1, garden(9, "1x1 1", "######\n##TTT#\n#TT#T#\n#TTT##\n######"))
  expect find(site, slab(3, 2, 1, 1), SlabSize.of(3, 2)) == slab(2, 1, 3, 2)
  expect find(site, slab(3, 2, 1, 1), SlabSize.of(3, 3)) is none
}

test "a slab that's far larger than the grid makes a corner, but not an edge" {
  (site, huge) = (with_cuts(1, garden(9, "1x1 1", "###\n###")), SlabSize.of(max_number, max_number))
  expect find(site, slab(0, 0, 1, 1), huge)
    == slab(1 - max_number, 1 - max_number, max_number, max_number)
  expect find(site, slab(2, 1, 1, 1), huge) == slab(2, 1, max_number, max_number)
  expect find(site, slab(1, 0, 1, 1), huge) is none
}

test "a whole slab that's narrower than the narrowest cut can't be made by cutting" {
  site = with_cuts(2, garden(9, "2x1 1", "##"))
  expect find(site, slab(0, 0, 2, 1), SlabSize.of(2, 2)) is none
  expect find(site, slab(0, 0, 2, 1), SlabSize.of(2, 1)) == slab(0, 0, 2, 1)
}

test "a stand-in is found just when the model has one" (seed: u32) {
  var rng = random.new(seed), site = with_cuts(1, garden(9, "1x1 1", "#"))
  site.rows = List.filled(6, List.filled(6, Ground.paving))
  for _ in 0..40 {
    site.rows[rng.below(6)][rng.below(6)] = :tree_pit
    laid = slab(rng.below(6), rng.below(6), rng.between(1, 3), rng.between(1, 3))
    (piece, size) = (model.piece(site, laid), SlabSize.of(rng.between(1, 5), rng.between(1, 4)))
    if not model.is_sound(piece, 1) { continue }

    (x, y) = (piece[0].x, piece[0].y)
    stand_ins = [slab(x, y, size.long, size.short), slab(x, y, size.short, size.long)]
      .flat_map(turned => model.shifts(site, turned))
      .filter(other => model.piece(site, other) == piece)
    expect if find(site, laid, size) is some(found) {
      stand_ins.has(found)
    } else {
      stand_ins == []
    }
  }
}
