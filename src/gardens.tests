// Sites for the tests.
import ./site { Site, Slab }
import ./site_file

pub fn rectangle(width: Int, height: Int) -> Text { "{"#".repeat(width)}\n".repeat(height) }

// `slabs` has a size and a count for each pallet, as in "2x1 4, 1x1 1".
pub fn garden(seam: Int, slabs: Str, outline: Str) -> Site {
  pallets = slabs.split(',').map(pallet => "slab {pallet}\n").join("")
  site_file.parse("seam {seam}\n{pallets}outline\n{outline}")
}

pub fn with_cuts(narrowest: Int, site: Site) -> Site { Site { ..site, narrowest_cut: narrowest } }

pub fn slab(x: Int, y: Int, width: Int, height: Int) -> Slab { Slab { x, y, width, height } }

pub fn with_fixed(fixed: [Slab], site: Site) -> Site { Site { ..site, fixed } }
