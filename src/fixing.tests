import random
import ./gardens { fix_at_random, garden, random_site, rectangle, slab, with_fixed }
import ./model

test "the remainder has neither the fixed slabs nor the ground beneath them" {
  site = with_fixed([slab(1, 0, 1, 2)], garden(9, "2x1 3, 1x1 1", "###\n###"))
  expect remainder(site) == garden(9, "2x1 2, 1x1 1", "#.#\n#.#")
}

fn anchor_of(fixed: [Slab]) -> Anchor {
  Anchor(with_fixed(fixed, garden(9, "6x6 9, 6x5 1", rectangle(30, 30))), 6)
}

test "a lattice is tied to the fixed slabs, and is finer if they're out of step" {
  expect anchor_of([]) == Anchor { scale: 6 }
  expect anchor_of([slab(5, 1, 6, 6), slab(17, 13, 6, 6)]) == Anchor { scale: 6, x: 5, y: 1 }
  expect anchor_of([slab(5, 1, 6, 6), each(slab(14, 13, 6, 6), slab(17, 10, 6, 6))]).scale == 3
}

test "a slab of an odd size needs no finer lattice, if its odd side is against the edge" {
  expect anchor_of([slab(5, 0, 6, 5)]) == Anchor { scale: 6, x: 5, y: 5 }
  expect anchor_of([slab(5, 1, 6, 5)]).scale == 1
}

test "no cell holds part of a fixed slab along with other paving" {
  var rng = random.new(1)
  for _ in 0..2000 {
    var site = random_site(rng.between(3, 5), rng.between(2, 4), edit rng)
    if site.stock.is_empty() { continue }
    fix_at_random(edit site, edit rng)
    Anchor { scale, x, y } = Anchor(site, rng.between(2, 6))
    (left, top) = (x else rng.below(scale), y else rng.below(scale))
    for fixed in site.fixed {
      (before, above) = ((fixed.x - left).floor_mod(scale), (fixed.y - top).floor_mod(scale))
      width = (before + fixed.width).round_up(scale)
      cells = slab(fixed.x - before, fixed.y - above, width, (above + fixed.height).round_up(scale))
      expect model.piece(site, cells) == model.piece(site, fixed)
    }
  }
}
