// Fits the wheel into a canvas, and converts between its pixels and millimeters.
import ../rules/clay { to_mm }
import ../rules/point { Point }
import ../rules/pot { Pot }

// `scale` is in pixels to a millimeter, and `origin` is the pixel at the middle of the pot's foot.
pub data Camera { width: F64, height: F64, scale: F64, origin: Point }

// The frame has room for the blank, for a rib on its right, and for the wheel below.
pub fn Camera.new(width: F64, height: F64, pot: Pot) -> Camera {
  widest = to_mm(pot.outline.max() else 0)
  (left, right) = (widest + 20.0, widest + 96.0)
  (below, above) = (48.0, F64(pot.height()) + 40.0)
  scale = min(width / (left + right), height / (below + above))

  // Spare width first goes to centering the pot, and spare height mostly goes above it.
  x = min(width / 2.0, width - right * scale)
  y = height - below * scale - 0.25 * (height - (below + above) * scale)
  Camera { width, height, scale, origin: Point(x.round(), y.round()) }
}

pub fn Camera.to_world(self, x: F64, y: F64) -> Point {
  Point((x - @origin.x) / @scale, (@origin.y - y) / @scale)
}

pub fn Camera.to_pixel(self, point: Point) -> Point {
  Point(@origin.x + point.x * @scale, @origin.y - point.y * @scale)
}

pub fn Camera.bottom_left(self) -> Point { @to_world(0, @height) }

pub fn Camera.top_right(self) -> Point { @to_world(@width, 0) }
