// The knob beside the rib, which turns it.
import browser
import ../rules/point { Point }
import ../rules/pose { Pose }
import ./camera { Camera }
import ./pen { Pen, trace_circle, trace_line }

pub const radius = 6.0
pub const resting_bearing = 30.0
const arm = 50.0

// The knob stays in the picture and below the banner, even when the rib doesn't.
pub fn place(pose: Pose, bearing: F64, camera: Camera) -> Point {
  wanted = pose.middle().plus(Point(arm, 0).turned(bearing))
  limit = camera.clear_corner()
  Point(min(wanted.x, limit.x - radius - 3.0), min(wanted.y, limit.y - radius - 3.0))
}

pub fn paint_knob(pen: Pen, pose: Pose, bearing: F64, camera: Camera) {
  middle = place(pose, bearing, camera)
  trace_line(pen, [pose.middle(), middle])
  pen.stroke_style = "rgb(244 234 214 / 0.45)"
  pen.line_width = 0.35
  pen.stroke()

  trace_circle(pen, middle, radius)
  pen.fill_style = "#f4ead6"
  pen.fill()
  for start in [20.0, 200.0] { paint_arrow(pen, middle, start) }
}

fn paint_arrow(pen: Pen, middle: Point, start: F64) {
  end = start + 125.0
  pen.stroke_style = "#33261c"
  pen.line_width = 0.65
  pen.begin_path()
  pen.arc(middle.x, middle.y, 3.1, start.to_radians(), end.to_radians())
  pen.stroke()

  head = [Point(1.6, -1.0), Point(3.1, 0.1), Point(4.2, -1.5)]
  trace_line(pen, head.map(point => middle.plus(point.turned(end))))
  pen.stroke()
}
