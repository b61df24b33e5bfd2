import random
import ./gardens { Zoom, fix_at_random, garden, random_site, rectangle, with_fixed }
import ./model
import ./site { Ground, Slab, SlabSize }
import ./verdict { Verdict }

// Finding a layout

test "finds the pinwheel, the only way to pave 3 by 3 with these slabs" {
  found = design(garden(2, "2x1 4, 1x1 1", rectangle(3, 3)), each(1..5))
  expect found.verdict == :complete
  expect found.plan.slabs.has(Slab { x: 1, y: 1, width: 1, height: 1 })
}

test "a site with no paving and no stock is complete" {
  expect design(Site { rows: [[:tree_pit]], stock: Map(), seam_limit: 1 }, 1).verdict == :complete
}

test "paves a patio whose slabs can't all be in step with each other" {
  expect design(garden(1, "2x2 2", each("##\n##\n.##\n.##", "##\n####\n..##")), 1).verdict
    == :complete
}

test "paves a patio that's too large to backtrack over at once" {
  site = garden(6, "1x1 400, 2x1 500, 2x2 400, 3x2 350", rectangle(60, 60))
  expect design(site, each(1..3)).verdict == :complete
}

test "uses up a stock that has nothing to spare" {
  site = garden(5, "1x1 22, 2x1 34, 2x2 26, 3x2 21", rectangle(20, 16))
  found = design(site, each(1..4))
  expect found.verdict == :complete
  expect found.plan.spares.values() == [0, 0, 0, 0]
}

test "a patio that's out of step still gets its restarts" {
  set_time_limit(120s)
  site = garden(10, "4x2 32, 4x4 32, 6x4 32", rectangle(41, 32))
  (once, again) = (design(site, 3, restart_effort: 0), design(site, 3, restart_effort: 250_000_000))
  expect again.verdict is :out_of_step(2, _)
  expect again.plan.bare.size < once.plan.bare.size
}

test "a seed repeats its plan, and another seed gives another" {
  site = garden(5, "1x1 20, 2x1 20, 2x2 20", rectangle(7, 6))
  expect design(site, 1).plan.slabs == design(site, 1).plan.slabs
  expect design(site, 1).plan.slabs != design(site, 2).plan.slabs
}

// Against the slow model

type Small = Int where 1 <= it <= 4
type Few = Int where 0 <= it <= 5

test "paves a small patio whenever it can be paved" (
  width: Small,
  height: Small,
  pits: List<(Small, Small)>,
  counts: [Few; 5],
  seam_limit: Small,
  seed: u8,
) {
  var rows = List.filled(height, List.filled(width, Ground.paving))
  for (x, y) in pits.first_items(3) { rows[y % height][x % width] = :tree_pit }
  var site = Site { rows, stock: Map(), seam_limit }
  for i, (long, short) in [(1, 1), (2, 1), (3, 1), (2, 2), (3, 2)] {
    site.stock[SlabSize.of(long, short)] = counts[i]
  }

  found = design(site, seed)
  expect found.plan.is_complete() == model.has_layout(site)
  expect found.verdict != :gave_up
}

test "up to 7 by 6, a reason is given just when the model finds no layout" {
  set_time_limit(120s)
  var rng = random.new(each(1..=4)), verdicts = List<Verdict>()
  for seed in 0..100 {
    site = random_site(rng.between(4, 7), rng.between(4, 6), edit rng)
    verdict = design(site, seed).verdict
    expect verdict != :gave_up and (verdict == :complete) == model.has_layout(site)
    verdicts.push(verdict)
  }

  // The sample has to try both answers that only a search can give.
  expect verdicts.count(verdict => verdict is :complete) >= 20
  expect verdicts.count(verdict => verdict is :impossible) >= 20
}

test "with fixed slabs, a reason is given just when the model finds no layout that has them" {
  set_time_limit(120s)
  var rng = random.new(each(1..=3)), finished = 0, spoiled = 0
  for seed in 0..80 {
    free = random_site(rng.between(4, 6), rng.between(4, 5), edit rng)
    var site = copy free
    fix_at_random(edit site, edit rng)
    found = design(site, seed)
    expect found.verdict != :gave_up and found.plan.is_complete() == model.has_layout(site)
    expect site.fixed.all(slab => found.plan.slabs.has(slab))
    expect found.plan.slabs.map(slab => (slab.y, slab.x)).is_sorted()
    expect found.twins_after == model.count_twins(found.plan.slabs)
    finished += Int(found.plan.is_complete())
    spoiled += Int(found.verdict is :impossible and model.has_layout(free))
  }

  // The sample has to have patios that only their fixed slabs rule out.
  expect finished >= 8 and spoiled >= 8
}

// The reason for an unfinished plan

test "knows that no layout exists" {
  expect design(garden(9, "1x1 4", rectangle(2, 2)), 1).verdict == :impossible
  expect design(garden(1, "2x1 2", rectangle(2, 2)), 1).verdict == :impossible
}

test "names the obstacle, if it's a simple one" {
  expect design(garden(9, "5x5 9", rectangle(4, 4)), 1).verdict == :too_little_stock(0)
  expect design(garden(9, "2x1 7, 1x1 1", rectangle(4, 4)), 1).verdict == :too_little_stock(15)
  expect design(garden(9, "2x1 50, 3x2 50, 1x1 0", rectangle(9, 9)), 1).verdict == :uneven_area(2)
}

test "doesn't call a patio impossible when it has only given up" {
  site = garden(5, "2x1 32, 2x2 32, 3x2 32", rectangle(20, 16))
  found = design(site, 1, restart_effort: 0)
  expect found.verdict == :gave_up and not found.plan.is_complete()
}

// These patios are too large to try every layout.
test "there's no layout if a fixed slab is out of step with the edge" {
  site = garden(10, "2x2 32, 4x2 32, 4x4 32, 6x4 32", rectangle(40, 32))
  doorstep = Slab { x: 17, y: 14, width: 6, height: 4 }
  expect design(with_fixed([doorstep], site), 1, restart_effort: 0).verdict == :impossible
}

test "there's no layout if a fixed slab's own side would be too long a seam" {
  sill = Slab { x: 7, y: 8, width: 6, height: 1 }
  (seam, verdict) = each((5, Verdict.impossible), (6, Verdict.complete))
  site = garden(seam, "1x1 50, 2x1 50, 2x2 50, 3x2 50, 6x1 1", rectangle(20, 16))
  expect design(with_fixed([sill], site), 1).verdict == verdict
}

test "the other reasons go by the whole patio and the whole stock" {
  corner = [Slab { x: 0, y: 0, width: 2, height: 2 }]
  (site, verdict) = each(
    (garden(9, "2x2 1, 1x1 1", rectangle(3, 2)), Verdict.too_little_stock(5)),
    (garden(9, "2x2 9", rectangle(5, 2)), Verdict.uneven_area(4)),
    (garden(9, "2x2 1, 3x1 9", rectangle(3, 3)), Verdict.impossible),
  )
  expect design(with_fixed(corner, site), 1).verdict == verdict

  odd = garden(9, "2x2 9", rectangle(5, 4))
  expect design(with_fixed(corner, odd), 1).verdict == design(odd, 1).verdict
}

// What's laid and suggested when the stock is short

test "with too little stock, every slab is still laid" {
  found = design(garden(6, "1x1 10, 2x1 10, 2x2 10", rectangle(10, 8)), each(1..4))
  expect found.plan.bare.size == 10
  expect found.plan.spares.values() == [0, 0, 0]
}

test "the suggested slabs are just enough to cover the bare squares" {
  found = design(garden(6, "1x1 10, 2x1 10, 2x2 10", rectangle(10, 8)), each(1..4))
  expect found.suggested.sum(slab => slab.width * slab.height) == 10
}

test "no slabs are suggested if buying them wouldn't finish the plan" {
  found = design(garden(9, "2x1 1", "#####"), each(1..4))
  expect found.suggested == [] and found.plan.slabs.size == 1
}

test "a fixed slab isn't the one to buy, even if it's the last of its size" {
  last = Slab { x: 2, y: 0, width: 2, height: 1 }
  found = design(with_fixed([last], garden(9, "2x1 1", "####")), 1)
  expect found.plan.slabs == [last] and found.suggested == [Slab { ..last, x: 0 }]
}

test "a large slab among small ones is still laid, and suggested if nothing else will do" {
  found = design(garden(4, "1x1 99, 4x2 1", rectangle(6, 2)), 1)
  expect found.verdict == :complete and found.plan.spares.values() == [95, 0]
  expect design(garden(1, "1x1 99, 4x2 0", rectangle(4, 2)), 1).suggested.size == 1
}

test "once the suggested slabs are bought, a plan carries on from those that were laid" {
  var site = garden(6, "1x1 18, 2x1 30, 2x2 22, 3x2 18", rectangle(20, 16))
  first = design(site, each(1..=3))
  expect not first.suggested.is_empty()
  for slab in first.suggested { site.stock[slab.size()] += 1 }
  expect design(with_fixed(first.plan.slabs, site), 1).verdict == :complete
}

// The mix of sizes

// An even mix is only an aim. Small slabs fit in more places, and end up about twice as common.
test "with plenty of four sizes, each makes up at least a seventh of the slabs" {
  site = garden(6, "1x1 200, 2x1 200, 2x2 200, 3x2 200", rectangle(24, 20))
  laid = design(site, each(1..=3)).plan.spares.values().map(spare => 200 - spare)
  expect laid.all(count => 7 * count >= laid.sum())
}

test "a scarce size is spread over the patio, and not used up at one end" {
  site = garden(6, "1x1 200, 2x1 200, 2x2 200, 3x2 16", rectangle(12, 48))
  scarce = design(site, each(1..=3)).plan.slabs.filter(slab => slab.size() == SlabSize.of(3, 2))
  expect scarce.count(slab => slab.y < 24) >= 4 and scarce.count(slab => slab.y >= 24) >= 4
}

// Fine grids

test "breaks up the clusters of a patio that's drawn in inches" {
  found = design(garden(60, "12x12 40, 24x12 40, 24x24 40, 36x24 40", rectangle(240, 192)), 1)
  expect found.twins_after <= found.twins_before / 2
}

test "a patio gets the same plan, however fine its grid is" {
  set_time_limit(120s)
  seed = each(1..=40)
  var rng = random.new(seed)
  site = random_site(rng.between(4, 7), rng.between(4, 6), edit rng)
  zoom = Zoom.random(edit rng)
  var fine_site = zoom.site(site)
  fine_site.seam_limit += rng.below(zoom.scale)  // This is too little to allow another slab.
  (coarse, fine) = (design(site, seed), design(fine_site, seed))
  expect fine.plan.slabs == zoom.slabs(coarse.plan.slabs)
  expect fine.suggested == zoom.slabs(coarse.suggested)
}

test "a patio with fixed slabs gets the same plan, however fine its grid is" {
  var rng = random.new(each(1..=10))
  var site = random_site(6, 5, edit rng)
  fix_at_random(edit site, edit rng)
  zoom = Zoom.random(edit rng)
  expect design(zoom.site(site), 1).plan.slabs == zoom.slabs(design(site, 1).plan.slabs)
}
