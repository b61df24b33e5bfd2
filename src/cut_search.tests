// The tests of search.stet on sites with a `cut` line.
import random
import ./design { Design }
import ./gardens { fix_at_random, garden, random_site, rectangle, with_cuts, with_fixed }
import ./model
import ./search
import ./site { Site, Slab, SlabSize }

fn cut_count(found: Design) -> Int {
  found.plan.slabs.count(slab => model.piece(found.plan.site, slab).size < slab.size().area())
}

fn in_inches(outline: Str) -> Site {
  with_cuts(4, garden(72, "12x12 30, 24x12 30, 24x24 30, 36x24 30", outline))
}

// Finding a layout with few cuts

test "a patio that whole slabs finish gets the same plan with a `cut` line" {
  (site, seed) = (garden(5, "1x1 20, 2x1 20, 2x2 20, 9x9 1", rectangle(7, 6)), each(1..=3))
  (plain, found) = (search.design(site, seed), search.design(with_cuts(1, site), seed))
  expect found.plan.slabs == plain.plan.slabs
  expect (found.twins_before, found.twins_after) == (plain.twins_before, plain.twins_after)
}

test "few small slabs are cut, if whole ones miss by only a square" {
  set_time_limit(120s)
  found =
    search.design(with_cuts(1, garden(7, "2x1 40, 2x2 40, 3x2 40", rectangle(15, 13))), each(1..=3))
  expect found.verdict == :complete and cut_count(found) <= 3
}

test "a slab that's far larger than the grid is cut to fit" {
  found = search.design(with_cuts(2, garden(1, "1000000000x1000000000 1", "###.\n####\n####")), 1)
  expect found.plan.slabs == [Slab { x: 0, y: 0, width: 1_000_000_000, height: 1_000_000_000 }]
}

test "a patio in inches is finished with few cuts, and its clusters are broken up" {
  set_time_limit(120s)
  beside_pit = "{"#".repeat(65)}{"T".repeat(30)}{"#".repeat(151)}\n"
  with_pit = rectangle(246, 58) + beside_pit.repeat(30) + rectangle(246, 99)
  found = search.design(in_inches(each(with_pit, rectangle(241, 192))), 1)
  expect found.verdict == :complete and cut_count(found) <= 40
  expect found.twins_after <= found.twins_before / 2
}

test "slabs of one size are staggered, though that's out of step with them" {
  set_time_limit(120s)
  site = with_cuts(2, garden(99, "4x4 99", rectangle(26, 22)))
  expect search.design(site, 1, restart_effort: 0).verdict == :complete
}

test "a patio in inches is laid out from its doorstep, even one of an odd depth" {
  set_time_limit(120s)
  doorstep = Slab { x: 53, y: 0, width: 36, height: each(24, 19) }
  var site = with_fixed([doorstep], in_inches(rectangle(143, 111)))
  site.stock[SlabSize.of(36, 19)] = 1
  expect search.design(site, 1).verdict == :complete
}

test "a path is laid both ways from a fixed slab, though its two ends are out of step" {
  set_time_limit(120s)
  across = Slab { x: 105, y: 0, width: 37, height: 36 }
  var site = with_fixed([across], in_inches(rectangle(246, 36)))
  site.stock[across.size()] = 1
  expect search.design(site, 1).verdict == :complete
}

// Against the slow model

test "with cuts, a small patio is finished just when the model finds a layout" {
  set_time_limit(120s)
  var rng = random.new(each(1..=3)), cut_plans = 0, ruled_out = 0
  for seed in 0..40 {
    var site = with_cuts(rng.between(1, 2), random_site(rng.between(3, 5), 4, edit rng))
    site.stock = Map()
    for _ in 0..rng.between(1, 3) {
      site.stock[SlabSize.of(rng.between(2, 5), rng.between(1, 4))] = rng.between(1, 4)
    }

    found = search.design(site, seed, restart_effort: 0)
    expect found.verdict != :gave_up and found.plan.is_complete() == model.has_layout(site)
    expect found.twins_after == model.count_cut_twins(site, found.plan.slabs)
    cut_plans += Int(found.plan.is_complete() and cut_count(found) > 0)
    ruled_out += Int(found.verdict is :impossible)
  }

  // The sample has to try both answers that only a search can give.
  expect cut_plans >= 8 and ruled_out >= 8
}

test "with cuts and fixed slabs, a small patio is finished just when the model finds a layout" {
  set_time_limit(120s)
  var rng = random.new(each(1..=3)), cut_plans = 0, ruled_out = 0
  for seed in 0..50 {
    var site = with_cuts(rng.between(1, 2), random_site(rng.between(3, 5), 4, edit rng))
    site.stock = Map()
    for _ in 0..3 {
      site.stock[SlabSize.of(rng.between(2, 4), rng.between(1, 3))] = rng.between(1, 4)
    }

    fix_at_random(edit site, edit rng)
    found = search.design(site, seed, restart_effort: 0)
    expect found.verdict != :gave_up and found.plan.is_complete() == model.has_layout(site)
    expect site.fixed.all(slab => found.plan.slabs.has(slab))
    expect found.twins_after == model.count_cut_twins(site, found.plan.slabs)
    cut_plans += Int(found.plan.is_complete() and cut_count(found) > 0)
    ruled_out += Int(found.verdict is :impossible)
  }

  expect cut_plans >= 8 and ruled_out >= 8
}

// Ruling out every layout

test "there's no layout if the patio needs cuts and every slab is too small to cut" {
  site = with_cuts(12, garden(99, "12x12 99", rectangle(49, 48)))
  expect search.design(site, 1).verdict == :impossible
}

test "there's no layout if a fixed slab leaves a sliver against the edge" {
  set_time_limit(120s)
  doorstep = Slab { x: 53, y: 2, width: 36, height: 24 }
  expect search.design(with_fixed([doorstep], in_inches(rectangle(143, 111))), 1).verdict
    == :impossible
}
