// The wall of a pot in millimeters, at any height and not just at each row.
import browser
import math { pi }
import ../rules/clay { Radius, to_mm }
import ../rules/point { Point }
import ./pen { Pen, on_disc, tilt }

// `mouth` is the radius of the hole in its top.
pub type Wall { radii: List<F64>, pub readonly mouth: F64 }

// A blank is already hollowed to suit its outline, so its rim gets thinner as it's trimmed.
pub fn Wall.new(radii: [Radius], outline: [Radius]) -> Wall {
  require radii.size == outline.size and radii.size >= 6

  rim = to_mm(min(radii[radii.size - 1], outline[radii.size - 1]))
  Wall { radii: radii.map(radius => to_mm(radius)), mouth: max(rim - 2.2, 0.0) }
}

pub fn Wall.top(self) -> F64 { F64(@radii.size - 1) }

pub fn Wall.radius(self, height: F64) -> F64 {
  row = height.to_int_clamped(0, @radii.size - 2)
  share = (height - F64(row)).clamp(0.0, 1.0)
  @radii[row] * (1.0 - share) + @radii[row + 1] * share
}

// The angle by which the wall faces upward. It's measured over a few rows, or the rounding of the
// radii would show as stripes.
pub fn Wall.lean(self, height: F64) -> F64 {
  middle = height.clamp(2.5, @top() - 2.5)
  near = @radius(middle - 1.5) - @radius(middle + 1.5)
  far = @radius(middle - 2.5) - @radius(middle + 2.5)
  (near + far).atan2(8.0)
}

pub fn Wall.point(self, height: F64, angle: F64) -> Point {
  on_disc(height, @radius(height), angle)
}

pub fn Wall.trace_silhouette(self, pen: Pen) {
  pen.begin_path()
  for row, radius in @radii { pen.line_to(radius, row) }
  for row, radius in reverse @radii { pen.line_to(-radius, row) }
  pen.ellipse(0, 0, @radii[0], @radii[0] * tilt, 0, pi, 2.0 * pi)
}
