// Sites for the tests: written out, drawn at random, or redrawn on a finer grid.
import random { Rng }
import ./model
import ./site { Count, Ground, Site, Slab, SlabSize }
import ./site_file

pub fn rectangle(width: Int, height: Int) -> Text { "{"#".repeat(width)}\n".repeat(height) }

// `slabs` has a size and a count for each pallet, as in "2x1 4, 1x1 1".
pub fn garden(seam: Int, slabs: Str, outline: Str) -> Site {
  pallets = slabs.split(',').map(pallet => "slab {pallet}\n").join("")
  site_file.parse("seam {seam}\n{pallets}outline\n{outline}")
}

pub fn with_cuts(narrowest: Int, site: Site) -> Site { Site { ..site, narrowest_cut: narrowest } }

pub fn slab(x: Int, y: Int, width: Int, height: Int) -> Slab { Slab { x, y, width, height } }

pub fn with_fixed(fixed: [Slab], site: Site) -> Site { Site { ..site, fixed } }

// A patio with ragged rows and a few holes, and about as much stock as it needs.
pub fn random_site(width: Int, height: Int, edit rng: Rng) -> Site {
  var rows = List.filled(height, List.filled(width, Ground.paving))
  for _ in 0..rng.below(4) {
    rows[rng.below(height)][rng.below(width)] = if rng.below(2) == 0 { :tree_pit } else { :outside }
  }

  rows[rng.below(height)].truncate(width - rng.below(3))
  var site = Site { rows, stock: Map(), seam_limit: rng.between(2, 6) }
  var sizes = List.filled_by(3, _ => SlabSize.of(rng.between(1, 4), rng.between(1, 3)))
  sizes.extend([SlabSize.of(1, 1), SlabSize.of(2, 1), SlabSize.of(2, 1)])
  var area_to_buy = site.area() + rng.between(-4, 16)
  while area_to_buy > 0 {
    size = sizes[rng.below(sizes.size)]
    site.stock.get_or_insert(size, 0) += 1
    area_to_buy -= size.area()
  }

  site
}

// It's of a listed size, and starts somewhere on the grid.
pub fn random_slab(site: Site, edit rng: Rng) -> Slab {
  size = site.stock.keys()[rng.below(site.stock.size)]
  (width, height) = if rng.below(2) == 0 {
    (size.long, size.short)
  } else {
    (size.short, size.long)
  }

  Slab { x: rng.below(site.width()), y: rng.below(site.height()), width, height }
}

// Fixes up to three slabs, with no thought for whether the patio can then be finished.
pub fn fix_at_random(edit site: Site, edit rng: Rng) {
  count = rng.between(1, 3)
  for _ in 0..20 {
    slab = random_slab(site, edit rng)
    if site.fixed.size < count and model.can_fix(site, slab) { site.fixed.push(slab) }
  }
}

// A patio that's made from its layout, so it's known to have one.
pub data Planted { site: Site, slabs: List<Slab> }

// Drops slabs at random, and keeps those that break no rule. The patio is the ground under them,
// and the stock has nothing to spare.
pub fn planted(width: Int, height: Int, edit rng: Rng) -> Planted {
  rows = List.filled(height, List.filled(width, Ground.paving))
  var site = Site { rows, stock: Map(), seam_limit: rng.between(2, 6) }
  var grid = model.empty_grid(site), slabs = List<Slab>()
  for _ in 0..8 * width * height {
    (x, y) = (rng.below(width), rng.below(height))
    slab = Slab { x, y, width: rng.between(1, 3), height: rng.between(1, 4) }
    grid = model.with_slab(site, grid, slab, slabs.size) else continue
    slabs.push(slab)
    site.stock.get_or_insert(slab.size(), 0) += 1
  }

  site.rows = grid.map(row => row.map(index => if index >= 0 { Ground.paving } else { :tree_pit }))
  Planted { site, slabs }
}

// The same patio on a grid that's `scale` times finer, behind a margin.
pub data Zoom { scale: Int, left: Int, top: Int }

pub fn Zoom.random(edit rng: Rng) -> Zoom {
  scale = rng.between(2, 4)
  Zoom { scale, left: rng.below(scale), top: rng.below(scale) }
}

pub fn Zoom.site(self, site: Site) -> Site {
  var rows = List.filled(@top, List<Ground>()), stock = Map<SlabSize, Count>()
  for row in site.rows {
    wide = List.filled(@left, Ground.outside) + row.flat_map(ground => List.filled(@scale, ground))
    rows.grow_by(@scale, wide)
  }

  for size, count in site.stock {
    stock[SlabSize.of(size.long * @scale, size.short * @scale)] = count
  }

  Site {
    rows,
    stock,
    seam_limit: site.seam_limit * @scale,
    narrowest_cut: site.narrowest_cut.map(narrowest => narrowest * @scale),
    fixed: @slabs(site.fixed),
  }
}

pub fn Zoom.slabs(self, slabs: [Slab]) -> List<Slab> {
  slabs.map(slab => Slab {
    x: @left + slab.x * @scale,
    y: @top + slab.y * @scale,
    width: slab.width * @scale,
    height: slab.height * @scale,
  })
}
