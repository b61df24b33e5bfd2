import random
import ./gardens { garden }
import ./model
import ./site { Ground, max_number }

// Whether one huge slab could be cut to this outline.
fn is_one_piece(outline: Str, narrowest: Length) -> Bool {
  slab = Slab { x: -1000, y: -1000, width: max_number, height: max_number }
  is_sound(garden(9, "1x1 1", outline), slab, narrowest)
}

test "any corner may be notched, if what's left is wide enough" {
  outline = each("TT##\n####\n####", ".##.\n####\n####\n.##.", "##.\n###\n.##")
  expect is_one_piece(outline, 2) and not is_one_piece(outline, 3)
}

test "a piece has no slot or hole" {
  expect not is_one_piece(each("#T#\n###", "##\n#.\n##", "###\n#T#\n###"), 1)
}

test "a piece isn't in two parts, even if their corners touch" {
  expect not is_one_piece(each("#.\n.#", "#.\n..\n.#", "##..\n##..\n..##\n..##"), 1)
}

test "a piece is sound just when the model says so" (seed: u32) {
  var rng = random.new(seed), site = garden(9, "1x1 1", "#")
  site.rows = List.filled(5, List.filled(5, Ground.paving))
  for _ in 0..20 {
    site.rows[rng.below(5)][rng.below(5)] = :tree_pit
    (x, y) = (rng.between(-2, 4), rng.between(-2, 4))
    slab = Slab { x, y, width: rng.between(1, 6), height: rng.between(1, 6) }
    narrowest = rng.between(1, 3)
    expect is_sound(site, slab, narrowest) == model.is_sound(model.piece(site, slab), narrowest)
  }
}
