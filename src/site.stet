// What the homeowner gives us: the ground, the slabs on her pallets, any that she has fixed and her
// seam limit. Lengths are in grid squares, x runs to the right and y runs down.
import ./rules

// This is far beyond any garden. It keeps areas and totals from overflowing.
pub const max_number = 1_000_000_000

pub type Length = Int where 1 <= it <= max_number
pub type Count = Int where 0 <= it <= max_number
pub type Ground = paving | tree_pit | outside

// A slab may be turned, so 1x2 and 2x1 are the same size.
pub data SlabSize { long: Length, short: Length } where short <= long

pub fn SlabSize.of(width: Length, height: Length) -> SlabSize {
  SlabSize { long: max(width, height), short: min(width, height) }
}

pub fn SlabSize.area(self) -> Int { @long * @short }

pub fn SlabSize.is_in_step(self, step: Length) -> Bool { @long % step == 0 and @short % step == 0 }

pub SlabSize is Shown {
  fn text(self) -> Text { "{@long}x{@short}" }
}

pub data Square { x: Int, y: Int }

pub type Line = row | column

// An unbroken run of paving. `index` says which row or column it's in, and like `start`, counts
// from 0.
pub data Stretch { line: Line, index: Int, start: Int, length: Int }

// A slab on the ground, with its top left on the square at x and y. If it's to be cut, this is the
// slab as it lies before that, so it may start above the grid or to the left of it.
pub data Slab { x: Int, y: Int, width: Length, height: Length }

pub fn Slab.size(self) -> SlabSize {
  claim rules.is_size(self, result)

  SlabSize.of(@width, @height)
}

pub data Site {
  rows: List<List<Ground>>,  // A row may stop early, and the rest of it is outside.
  stock: Map<SlabSize, Count>,
  seam_limit: Length,
  narrowest_cut: Length? = none,  // It's none if slabs may not be cut.
  fixed: List<Slab> = [],         // These come out of the stock.
}

pub fn Site.ground(self, x: Int, y: Int) -> Ground {
  if 0 <= y < @rows.size and 0 <= x < @rows[y].size { @rows[y][x] } else { :outside }
}

pub fn Site.may_cut(self) -> Bool { @narrowest_cut is not none }

pub fn Site.without_cuts(self) -> Site { Site { ..self, narrowest_cut: none } }

pub fn Site.width(self) -> Int { @rows.map(row => row.size).max() else 0 }
pub fn Site.height(self) -> Int { @rows.size }

// The number of squares to pave.
pub fn Site.area(self) -> Int {
  claim result == rules.paving_area(self)

  @rows.sum(row => row.count(ground => ground is :paving))
}

// Whether a slab of this size fits inside the grid, one way round or the other.
pub fn Site.has_room_for(self, size: SlabSize) -> Bool {
  claim result
    == (rules.fits_in_grid(self, size.long, size.short)
      or rules.fits_in_grid(self, size.short, size.long))

  (width, height) = (@width(), @height())
  size.long <= max(width, height) and size.short <= min(width, height)
}

// A slab that may be cut is never too large.
pub fn Site.can_use(self, size: SlabSize) -> Bool { @may_cut() or @has_room_for(size) }

// The area of the stock, leaving out any slabs that are too large or too many for this patio. No
// slab counts for more than the whole patio.
pub fn Site.usable_area(self) -> Int {
  claim result <= rules.stock_area(self)
  claim result >= rules.paving_area(self) or result == rules.stock_area(self)

  area = @area()
  var usable = 0
  for size, count in @stock {
    if @can_use(size) { usable += min(count, area) * min(size.area(), area) }
  }

  usable
}
