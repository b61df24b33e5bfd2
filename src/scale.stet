// How large the patio is drawn.
import ./site { Length, Slab }

// So many squares are drawn in so many pixels. That's also how far apart the rulers' numbers and
// the lines on the lawn are.
pub data Scale { squares: Length, pixels: Int }

// A rectangle in the picture, in pixels.
pub data Frame { x: F64, y: F64, width: F64, height: F64 }

pub fn Frame.middle(self) -> (F64, F64) { (@x + @width / 2.0, @y + @height / 2.0) }

pub fn Frame.around(x: F64, y: F64, width: F64, height: F64) -> Frame {
  Frame { x: x - width / 2.0, y: y - height / 2.0, width, height }
}

pub fn Frame.grown(self, gap: F64) -> Frame {
  Frame { x: @x - gap, y: @y - gap, width: @width + 2.0 * gap, height: @height + 2.0 * gap }
}

pub fn Frame.overlaps(self, other: Frame) -> Bool {
  max(@x, other.x) < min(@x + @width, other.x + other.width)
    and max(@y, other.y) < min(@y + @height, other.y + other.height)
}

pub const full_size = Scale { squares: 1, pixels: 40 }

// This leaves room for a label such as 300x300, or a ruler's number of eight digits.
const shortest_side_pixels = 60

pub fn Scale.new(shown: [Slab]) -> Scale {
  // No side is under 40 pixels long, and the shortest isn't over 80.
  claim every slab in shown {
    min(slab.width, slab.height) * result.pixels >= 40 * result.squares
  }

  claim shown.is_empty() or any slab in shown {
    min(slab.width, slab.height) * result.pixels <= 80 * result.squares
  }

  claim (result.squares == 1 and result.pixels == 40)
    == (shown.is_empty() or any slab in shown { slab.width <= 2 or slab.height <= 2 })

  narrowest = shown.min_by(slab => slab.size().short) else return full_size
  side = narrowest.size().short
  if side <= 2 { full_size } else { Scale { squares: side, pixels: shortest_side_pixels } }
}

pub fn Scale.length(self, squares: Int) -> F64 { F64(squares * @pixels) / F64(@squares) }

// The whole pixels that it takes to hold these squares.
pub fn Scale.room_for(self, squares: Int) -> Int { (squares * @pixels).ceil_div(@squares) }

pub fn Scale.square_at(self, pixel: F64) -> Int {
  (pixel / @length(1)).floor().to_int() else panic("the pixel is in the picture")
}

pub fn Scale.middle(self, square: Int) -> F64 { @length(2 * square + 1) / 2.0 }

pub fn Scale.frame(self, x: Int, y: Int, width: Int, height: Int) -> Frame {
  Frame { x: @length(x), y: @length(y), width: @length(width), height: @length(height) }
}
