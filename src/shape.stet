// The shape of a slab's piece, as it's drawn.
import ./cuts
import ./scale { Frame, Scale }
import ./site { Site, Slab, Square }

// Rows of the piece that have the same stretch. `right` and `bottom` are just beyond them.
data Band { left: Int, right: Int, top: Int, bottom: Int }

pub type Shape { slab: Slab, scale: Scale, bands: List<Band> }

// The slab has to be from a checked plan, so that each row of its piece is one stretch.
pub fn Shape.new(site: Site, slab: Slab, scale: Scale) -> Shape {
  box = cuts.bounds(site, slab) else panic("every slab in a plan has a piece")
  var bands = List<Band>()
  for y in box.y..box.y + box.height {
    var left = box.x, right = box.x + box.width
    while site.ground(left, y) is not :paving { left += 1 }
    while site.ground(right - 1, y) is not :paving { right -= 1 }
    if bands.last() is some(above) and above.left == left and above.right == right {
      bands[bands.size - 1].bottom += 1
    } else {
      bands.push(Band { left, right, top: y, bottom: y + 1 })
    }
  }

  Shape { slab, scale, bands }
}

// They go clockwise, and each is the top left of its square.
fn Shape.corners(self) -> List<Square> {
  var points = List<Square>()
  for band in @bands {
    points.extend([Square { x: band.right, y: band.top }, Square { x: band.right, y: band.bottom }])
  }

  for band in reverse @bands {
    points.extend([Square { x: band.left, y: band.bottom }, Square { x: band.left, y: band.top }])
  }

  // Where a side runs straight on from one band to the next, its point comes twice.
  var corners = List<Square>()
  for point in points {
    if corners.last() == point { _ = corners.pop() } else { corners.push(point) }
  }

  corners
}

// An SVG path that runs `gap` pixels inside the edge, or less if the piece is too thin for that.
pub fn Shape.outline(self, gap: F64) -> Text {
  widest = @largest_room()
  inset = min(gap, min(widest.width, widest.height) / 8.0)
  corners = @corners()
  var points = List<Text>()
  for i, corner in corners {
    (before, after) =
      (corners[(i + corners.size - 1) % corners.size], corners[(i + 1) % corners.size])
    x = @scale.length(corner.x) + inset * F64((before.y - after.y).sign())
    y = @scale.length(corner.y) + inset * F64((after.x - before.x).sign())
    points.push("{x} {y}")
  }

  "M{points.join("L")}Z"
}

// An SVG path along each edge that isn't one of the slab's own.
pub fn Shape.sawn_edges(self) -> Text {
  Slab { x, y, width, height } = @slab
  corners = @corners()
  var path = ""
  for i, from in corners {
    to = corners[(i + 1) % corners.size]
    is_sawn = if from.x == to.x { x < to.x < x + width } else { y < to.y < y + height }
    if is_sawn { path.add("M{@in_pixels(from)}L{@in_pixels(to)}") }
  }

  path
}

fn Shape.in_pixels(self, corner: Square) -> Text {
  "{@scale.length(corner.x)} {@scale.length(corner.y)}"
}

pub fn Shape.largest_room(self) -> Frame { @room_for(0, 0) else panic("a piece has a square") }

// The largest rectangle inside the piece that's at least this many pixels each way.
pub fn Shape.room_for(self, width: Int, height: Int) -> Frame? {
  var best: Frame? = none
  for i, first in @bands {
    var left = first.left, right = first.right
    for last in @bands[i..] {
      (left, right) = (max(left, last.left), min(right, last.right))
      room = @scale.frame(left, first.top, right - left, last.bottom - first.top)
      if room.width < F64(width) or room.height < F64(height) { continue }
      if best is some(other) and other.width * other.height >= room.width * room.height { continue }
      best = room
    }
  }

  best
}
