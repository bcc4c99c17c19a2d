// Fits the wheel into a canvas, and converts between its pixels and millimeters.
import ../rules/clay { to_mm }
import ../rules/point { Point }
import ../rules/pot { Pot }
import ./pen { tilt }

// The shares of a canvas's height and width that are kept for words, at its top and on its right.
pub data Cover { top: F64 = 0.0, right: F64 = 0.0 }

// `scale` is in pixels to a millimeter, and `origin` is the pixel at the middle of the pot's foot.
pub data Camera { width: F64, height: F64, scale: F64, origin: Point, cover: Cover = Cover {} }

// The frame has room for the blank, for a rib on its right, and for the wheel below. The room
// that's for the rib may be covered, but the blank's never is.
pub fn Camera.new(width: F64, height: F64, pot: Pot, cover: Cover = Cover {}) -> Camera {
  widest = to_mm(pot.outline.max() else 0)
  (left, right) = (widest + 20.0, widest + 96.0)
  (below, above) = (48.0, F64(pot.height()) + 40.0)
  rim = F64(pot.height()) + tilt * left
  (clear_width, clear_height) = (width * (1.0 - cover.right), height * (1.0 - cover.top))
  scale = min(
    min(width / (left + right), height / (below + above)),
    min(clear_width / (2.0 * left), clear_height / (below + rim)),
  )

  // Spare width first goes to centering the pot, and spare height mostly goes above it.
  x = min(width / 2.0, min(width - right * scale, clear_width - left * scale))
  spare = min(height - (below + above) * scale, clear_height - (below + rim) * scale)
  y = height - below * scale - 0.25 * spare
  Camera { width, height, scale, origin: Point(x.round(), y.round()), cover }
}

pub fn Camera.to_world(self, x: F64, y: F64) -> Point {
  Point((x - @origin.x) / @scale, (@origin.y - y) / @scale)
}

pub fn Camera.to_pixel(self, point: Point) -> Point {
  Point(@origin.x + point.x * @scale, @origin.y - point.y * @scale)
}

pub fn Camera.bottom_left(self) -> Point { @to_world(0, @height) }

pub fn Camera.top_right(self) -> Point { @to_world(@width, 0) }

// The top right corner of the part that no words cover.
pub fn Camera.clear_corner(self) -> Point {
  @to_world(@width * (1.0 - @cover.right), @height * @cover.top)
}
