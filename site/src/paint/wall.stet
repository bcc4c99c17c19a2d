// The wall of a pot in millimeters, at any height and not just at each row.
import browser
import math { pi }
import ../rules/clay { Radius, to_mm }
import ../rules/point { Point }
import ./pen { Pen, on_disc, tilt }

// `mouth` is the radius of the hole in its top.
pub type Wall { radii: List<F64>, pub readonly mouth: F64 }

// A blank is already hollowed to suit its outline, so its rim gets thinner as it's trimmed.
pub fn Wall.new(radii: [Radius], outline: [Radius]) -> Wall {
  require radii.size == outline.size and radii.size >= 2

  rim = to_mm(min(radii[radii.size - 1], outline[radii.size - 1]))
  Wall { radii: radii.map(radius => to_mm(radius)), mouth: max(rim - 2.2, 0.0) }
}

pub fn Wall.top(self) -> F64 { F64(@radii.size - 1) }

pub fn Wall.radius(self, height: F64) -> F64 {
  row = height.to_int_clamped(0, @radii.size - 2)
  share = (height - F64(row)).clamp(0.0, 1.0)
  @radii[row] * (1.0 - share) + @radii[row + 1] * share
}

// The angle by which the wall faces upward. It's averaged over a few rows, or the rounding of the
// radii would show as stripes.
pub fn Wall.lean(self, height: F64) -> F64 {
  var total = 0.0
  for offset in -3..=3 {
    middle = (height + F64(offset)).clamp(0.5, @top() - 0.5)
    weight = F64(4 - offset.abs()) / 16.0
    total += weight * (@radius(middle - 0.5) - @radius(middle + 0.5)).atan()
  }

  total
}

pub fn Wall.point(self, height: F64, angle: F64) -> Point {
  on_disc(height, @radius(height), angle)
}

pub fn Wall.trace_silhouette(self, pen: Pen) {
  pen.begin_path()
  for row, radius in @radii { pen.line_to(radius, row) }
  for row, radius in reverse @radii { pen.line_to(-radius, row) }
  pen.ellipse(0, 0, @radii[0], @radii[0] * tilt, 0, pi, 2.0 * pi)
}
